// The road at the pit exit, as a car comes back onto it.
import ../preview
import ../rules/rejoin { Neighbor, Rejoin, horizon }
import ./marks { CarMark, SetMark }
import ./words

pub view RejoinPreview(outlook: Rejoin) {
  <section class="rejoin" aria-label="Rejoin">
    <header>
      <h3>
        if preview.is_split { "If you split here" } else { "Traffic at the pit exit" }
      </h3>
      <p class="hint">
        "Passing takes {words.seconds(preview.scenario.conditions.passing_margin)} a lap"
      </p>
    </header>
    <p class="headline">
      <CarMark car={outlook.car}/>
      " stops on lap {outlook.lap} from P{outlook.position_before} for "
      <SetMark set={preview.scenario.set_on(outlook.car, outlook.lap + 1)}/>
      " and rejoins "
      <b>"P{outlook.position}"</b>
    </p>
    <Road outlook={outlook}/>
    <dl>
      <Rival label="Ahead" rival={outlook.ahead} nobody="Nobody. It leads the race."/>
      <Rival label="Behind" rival={outlook.behind} nobody="Nobody. It's last."/>
      <dt>"Stint"</dt>
      <dd class={if outlook.holdups.is_empty() { "good" } else { "bad" }}>
        {describe_stint(outlook)}
      </dd>
      if outlook.stop.wait() > 0 {
        <dt>"Box"</dt>
        <dd class="bad">
          "Waits {words.seconds(outlook.stop.wait())} until {outlook.car.teammate().driver} has left."
        </dd>
      }
    </dl>
  </section>
}

// Cars drive from left to right, and ours comes up from the pit lane in the middle.
view Road(outlook: Rejoin) {
  <div class="road">
    <div class="tarmac"></div>
    <div class="pit-exit"></div>
    for mark in [-4, -2, 2, 4] {
      <span class="tick" aria-hidden="true" style.left="{place(mark * 1000)}%">
        "{mark.abs()} s"
      </span>
    }
    <ul aria-label="Cars near the pit exit">
      for at, other in outlook.nearby {
        <li
          data-team={other.car.team.name}
          tabindex="0"
          data-tip={describe_neighbor(other)}
          aria-label={describe_neighbor(other)}
          class.other-lap={other.laps_ahead != 0}
          style.left="{place(other.lead)}%"
          style.--tier={at % 2}
        >
          <span>{other.car.code}</span>
          <CarShape/>
        </li>
      }
    </ul>
    if outlook.nearby.is_empty() { <span class="clear good">"Clear road"</span> }
    <div class="own" data-team={outlook.car.team.name}>
      <CarShape/><span>{outlook.car.code}</span>
    </div>
  </div>
}

fn place(lead: Int) -> F64 { 50.0 + 47.0 * F64(lead) / F64(horizon) }

view CarShape() {
  <svg viewBox="0 0 30 14" aria-hidden="true">
    <path class="wheels" d="M4 0h6v4H4zM4 10h6v4H4zM20 .5h5V4h-5zM20 10h5v3.5h-5z"/>
    <path d="M0 2h3v3.5h6l3-2.5h5l2 2.5 8 .5V1.5h2.5v11H27V8l-8 .5-2 2.5h-5L9 8.5H3V12H0z"/>
  </svg>
}

view Rival(label: Str, rival: Neighbor?, nobody: Str) {
  <dt>{label}</dt>
  <dd>
    if rival is some(other) {
      <CarMark car={other.car}/>
      " by {words.seconds(other.lead)}, on "
      <SetMark set={other.set}/>
      " · {describe_pace(other)} · "
      <span class={if other.can_pass == other.is_ahead { "good" } else { "bad" }}>
        {describe_fight(other)}
      </span>
    } else {
      {nobody}
    }
  </dd>
}

fn describe_pace(other: Neighbor) -> Text {
  if other.advantage.abs() < 10 { return "same pace" }
  "{words.hundredths(other.advantage)} s {if other.advantage > 0 { "slower" } else { "faster" }}"
}

table fight(is_ahead: Bool, can_pass: Bool) -> Str {
  true  | true  => "can be passed"
  true  | false => "can't be passed"
  false | true  => "can pass"
  false | false => "can't pass"
}

fn describe_fight(other: Neighbor) -> Text { fight(other.is_ahead, other.can_pass) }

fn describe_neighbor(other: Neighbor) -> Text {
  side = if other.is_ahead { "ahead" } else { "behind" }
  tires = "{other.set.label}, {words.age(other.tire_age)}"
  laps = other.laps_ahead.abs().with_noun("lap", "laps")
  lapped = if other.laps_ahead == 0 {
    ""
  } else if other.laps_ahead > 0 {
    ", {laps} up"
  } else {
    ", {laps} down"
  }

  "{other.car.driver}: {words.seconds(other.lead)} {side}{lapped}, on {tires}"
}

fn describe_stint(outlook: Rejoin) -> Text {
  worst = outlook.holdups.first() else return "Never held up."
  laps = outlook.holdups.sum(it => it.laps).with_noun("lap", "laps")
  loss = words.seconds(outlook.holdups.sum(it => it.loss))
  "Held up for {laps}, losing {loss}, {if outlook.holdups.size > 1 { "mostly " } else { "" }}behind {worst.car.driver}."
}
