// The form for the house itself: its floors, its roof and its site.
import ../rules/coefficients { Roof, Soil, Zone }
import ../rules/house { House }
import ../state/edits
import ../words
import ./floors_form { FloorsForm }

pub view HousePanel(house: House) {
  <div class="editor-panel">
    <h2>"The house"</h2>
    <FloorsForm house={house}/>
    <label>
      "Roof"
      <select
        value={house.roof}
        on.change={edits.change_house_or_warn(House { ..house, roof: value })}
      >
        for roof in Roof.all { <option value={roof.name}>{words.roof(roof)}</option> }
      </select>
    </label>
    <div class="pair">
      <label>
        "Seismic zone"
        <select
          value={house.zone}
          on.change={edits.change_house_or_warn(House { ..house, zone: value })}
        >
          for zone in Zone.all { <option value={zone.name}>{zone.label}</option> }
        </select>
      </label>
      <label>
        "Soil"
        <select
          value={house.soil}
          on.change={edits.change_house_or_warn(House { ..house, soil: value })}
        >
          for soil in Soil.all { <option value={soil.name}>{soil.label}</option> }
        </select>
      </label>
    </div>
  </div>
}
