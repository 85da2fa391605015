// The night in words: what has happened so far, and what can be tried next.
import ./errand
import ./homes { Home, Name, Reach, Sense }
import ./inks { ink }
import ./keepsakes { Keepsake }
import ./keepsakes_view { Offer, OfferButton }
import ./memories { recollection }
import ./night { Step }
import ./passages { Passage }
import ./tale
import ./telling
import ./way_view { WayThere }

pub view NightSoFar() {
  <p class="passage" id={Passage.waking.id()}>{telling.waking}</p>
  if not tale.offered.is_empty() {
    <Offer/>
  } else if tale.tonight.keepsake is some(carried) {
    <p class="passage aside" id="bedtime">{telling.bedtime(carried)}</p>
  }
  for index, step in tale.tonight.steps key index {
    <Answer step={step} id={Passage.step(index).id()}/>
  }
  if tale.stranded is some(keepsake) {
    <p class="passage aside" id="stranded">
      "{telling.out_of_reach(keepsake)} It will keep for another night."
    </p>
  }
  if tale.held is some(home) {
    <Recollection home={home} key={home}/>
  } else if tale.tonight.steps.is_empty() {
    <p class="passage aside">{telling.advice}</p>
  }
}

view Recollection(home: Home) {
  <section class="passage" id={Passage.recollection.id()} style.color={ink(home)}>
    <h2>"{home.title}, at {home.age}, with {home.company}"</h2>
    <WayThere home={home}/>
    <p>{recollection(home)}</p>
  </section>
}

view Answer(step: Step, ...section) {
  <section class="passage" ...>
    <h2>{telling.label(step.reach)}</h2>
    <p class="sensation">{telling.prose(step.sensation)}</p>
    for home in step.erased {
      <p class="farewell">
        <strong class="inked" style.color={ink(home)}>{telling.denial(home)}</strong>
        " {telling.farewell(home, step.reach)}"
      </p>
    }
  </section>
}

pub view Reaches() {
  <div class="senses" role="group" aria-label="Reach into the dark">
    for sense in Sense.all {
      <ReachButton reach={:sense(sense)} words={telling.label(:sense(sense))}/>
    }
  </div>
  <div class="cue">
    <p class="aside" id="calling">
      if tale.tonight.keepsake is some(carried) {
        {how_it_goes(carried)}
      } else if tale.tonight.has_called() {
        "You do not dare call out again."
      } else if tale.offered.is_empty() {
        "Or call a name. You will only dare once."
      } else {
        "Or call a name, only once."
      }
    </p>
    if not tale.offered.is_empty() { <OfferButton/> }
  </div>
  if tale.tonight.keepsake is some(carried) {
    <div class="pillow" role="group" aria-labelledby="calling">
      <ReachButton reach={:pillow(carried)} words={telling.label(:pillow(carried))}/>
    </div>
  } else {
    <div class="names" role="group" aria-labelledby="calling">
      for name in Name.all {
        <ReachButton reach={:call(name)} words={name.spoken}/>
      }
    </div>
  }
}

// This has one line, which is always in view.
fn how_it_goes(carried: Keepsake) -> Text {
  if tale.tonight.steps.is_empty() { return "The {carried.name} is under the pillow." }
  if tale.stranded is some(keepsake) { return telling.out_of_reach(keepsake) }
  whose = "for {carried.recipient.spoken}, at {carried.destination.age}"
  if errand.is_found(tale.tonight) {
    "You have the {carried.name}, {whose}."
  } else {
    "The {carried.name} is {whose}."
  }
}

view ReachButton(reach: Reach, words: Str) {
  <button
    aria-label={telling.label(reach)}
    aria-description={hint(reach)}
    disabled={tale.tonight.refusal(reach) is not none}
    on.click={tale.dare(reach)}
  >
    <span>{words}</span>
    if hint(reach) is some(text) { <small style.color={tale.held.map(ink)}>{text}</small> }
  </button>
}

// What a reach is already known to find, or else what it would find in the home that's held in
// mind.
fn hint(reach: Reach) -> Text? {
  tonight = tale.tonight
  if tonight.known_answer(reach) is some(known) {
    return match known {
      :voice(_) => "here"
      :silence(_) => "not here"
      :found(_) if errand.is_too_late(tonight) => "It’s too late to find it tonight"
      else => "You know: {telling.gist(known)}"
    }
  }

  if tonight.refusal(reach) is not none { return none }
  home = try tale.held
  share = "{tonight.agreeing_with(home, reach)} of {tonight.possible.size}"
  match home.answer(reach) {
    :silence(_) => none
    :voice(_) => share
    else => "{telling.gist(home.answer(reach))}, in {share}"
  }
}
