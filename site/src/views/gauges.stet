// A card for each floor and direction, with its score and its balance.
import icons { Icon }
import ../rules/assessment { Check, Judgment, passing_score }
import ../rules/balance { Balance }
import ../rules/coefficients { balance_limit }
import ../rules/survey { Survey }
import ../rules/wall { Stage }
import ../words

// The figures at the right-hand ends of the two bars.
const top_score = 150
const top_ratio = 450

fn score_share(score: Int) -> Int { min(score * 100 / top_score, 100) }

fn ratio_share(measure: Balance) -> Int {
  if measure is :measured(ratio) { min(ratio * 100 / top_ratio, 100) } else { 100 }
}

pub view Cards(survey: Survey, stage: Stage) {
  <div class="cards">
    for found in assessment.checks(survey, stage) key (found.level, found.axis) {
      before = assessment.check(survey, found.level, found.axis, :before)
      <Card
        found={found}
        before={if stage == :after { before } else { none }}
        balance={assessment.judge_balance(survey, found.level, found.axis, stage)}
      />
    }
  </div>
}

view Card(found: Check, before: Check?, balance: Judgment) {
  credit = found.balance.credit()

  <section class="check" data-check="{found.level.name}-{found.axis.name}">
    <h3>
      {words.check_name(found.level, found.axis)}
      <Icon name={if found.axis == :x { icons.move_horizontal } else { icons.move_vertical }}/>
    </h3>
    <Gauge
      label="Score"
      figure={words.hundredths(found.score)}
      earlier={before.map(it => words.hundredths(it.score))}
      share={score_share(found.score)}
      mark={score_share(passing_score)}
      judgment={if found.is_strong_enough() { :passing } else { :failing }}
    />
    <Gauge
      label="Balance"
      figure={words.ratio(found.balance)}
      earlier={before.map(it => words.ratio(it.balance))}
      share={ratio_share(found.balance)}
      mark={ratio_share(:measured(balance_limit))}
      judgment={balance}
    />
    <p class="forces">
      "Holds {words.strength(found.bracing.strength)} kN, needs {words.demand(found.demand)} kN"
      if credit < 100 and found.bracing.strength > 0 { ", {credit}% credited" }
    </p>
  </section>
}

// `share` is how much of the bar is filled, and `mark` where its threshold is, both in percent.
view Gauge(label: Str, figure: Str, earlier: Text?, share: Int, mark: Int, judgment: Judgment) {
  <div
    class="gauge"
    class.failing={judgment == :failing}
    class.unconfirmed={judgment == :unconfirmed}
  >
    <span>{label}</span>
    <span class="bar">
      <span class="fill" style.width="{share}%"></span>
      <span class="mark" style.left="{mark}%"></span>
    </span>
    <span class="figure">
      if earlier is some(text) and text != figure { <small>"{text} → "</small> }
      <b>{figure}</b>
    </span>
    match judgment {
      :passing => <span role="img" aria-label="passes"><Icon name={icons.check}/></span>
      :unconfirmed => <span role="img" aria-label="unconfirmed">
        <Icon name={icons.circle_question_mark}/>
      </span>
      :failing => <span role="img" aria-label="fails"><Icon name={icons.x}/></span>
    }
  </div>
}
