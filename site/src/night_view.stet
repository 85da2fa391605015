// The night in words: what has happened so far, and what can be tried next.
import ./homes { Name, Reach, Sense }
import ./inks { ink }
import ./night { Step }
import ./tale
import ./telling

pub view NightSoFar() {
  <p class="passage">{telling.waking}</p>
  for index, step in tale.tonight.steps key index {
    <Answer step={step}/>
  }
}

view Answer(step: Step) {
  <section class="passage">
    <h2>{telling.label(step.reach)}</h2>
    <p class="sensation">{telling.prose(step.sensation)}</p>
    for home in step.erased {
      <p class="farewell">
        <strong style.color={ink(home)}>{telling.denial(home)}</strong>
        " {telling.farewell(home, step.reach)}"
      </p>
    }
  </section>
}

pub view Reaches() {
  <div class="senses" role="group" aria-label="Reach into the dark">
    for sense in Sense.all {
      <ReachButton reach={:sense(sense)} words={telling.label(:sense(sense))}/>
    }
  </div>
  <p class="aside" id="calling">
    if tale.tonight.has_called() {
      "You do not dare call out again."
    } else {
      "Or call a name. You will only dare once."
    }
  </p>
  <div class="names" role="group" aria-labelledby="calling">
    for name in Name.all {
      <ReachButton reach={:call(name)} words={name.spoken}/>
    }
  </div>
}

view ReachButton(reach: Reach, words: Str) {
  <button
    aria-label={telling.label(reach)}
    disabled={tale.tonight.refusal(reach) is not none}
    on.click={tale.dare(reach)}
  >
    {words}
  </button>
}
