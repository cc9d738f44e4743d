import test_tabs
import ../testing/readings { card }
import ../testing/steps { open_example_at }

with test_tabs

test "the roof, the zone and the soil set the demand" {
  tab = open_example_at("House")
  tab.type("Roof", "Tile on a mud bed, 2.40 kN/m²")
  expect card(tab, "upper-x")[2].ends_with("needs 33.39 kN")  // 39.7488 m² × 3.0 × 0.28
  tab.type("Seismic zone", "Z = 0.8")
  tab.type("Soil", "Very soft")
  expect card(tab, "upper-x")[2].ends_with("needs 40.07 kN")
}
