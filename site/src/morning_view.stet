// The morning in words: what has happened so far, and what there's still time for.
import icons { Icon }
import ./album
import ./keepsakes { earned_by }
import ./morning { Morning, Pastime }
import ./morning_prose
import ./passages { Passage }
import ./tale

pub view MorningSoFar(today: Morning) {
  <section class="passage morning" id={Passage.morning.id()}>
    <h2>"The light comes on"</h2>
    <p>{morning_prose.opening(today.home)}</p>
    if tale.tonight.keepsake is some(carried) and carried.destination == today.home {
      <p class="aside" id="gift">
        {
          if today.has_gift {
            morning_prose.still_with_you(carried)
          } else {
            morning_prose.empty_handed(carried)
          }
        }
      </p>
    }
  </section>
  for pastime in today.spent {
    <section class="passage morning" id={Passage.pastime(pastime).id()}>
      <h2>{morning_prose.invitation(today.home, pastime)}</h2>
      <p>{morning_prose.passage(today.home, pastime)}</p>
      if earned_by(today.home, pastime) is some(keepsake) {
        <p class="aside earning">{morning_prose.earning(keepsake)}</p>
      }
      if today.is_over() and today.spent.last() == pastime {
        <p class="closing">{morning_prose.closing(today.home)}</p>
        if today.spent.has(:gift) and album.is_all_given {
          <p class="last-words">{morning_prose.last_words_of_giving}</p>
        } else if album.is_complete {
          <p class="last-words">{morning_prose.last_words}</p>
        }
      }
    </section>
  }
}

pub view Pastimes(today: Morning) {
  <div class="pastimes" class.with-gift={today.has_gift} role="group" aria-labelledby="time-left">
    <p class="aside" id="time-left">
      match today.spent.size {
        0 => "The morning has room for two of these."
        1 => "There is time for one more."
        else => if today.has_gift {
          "The others will have to keep."
        } else {
          "The other will have to keep."
        }
      }
    </p>
    for pastime in Pastime.all.filter(one => today.offers(one)) {
      is_had = album.has_had(today.home, pastime)
      <button
        class.had={is_had}
        aria-description={if is_had { "You have had this." } else { none }}
        disabled={not today.has_time_for(pastime)}
        on.click={tale.spend(pastime)}
      >
        {morning_prose.invitation(today.home, pastime)}
        if is_had { <Icon name={icons.check}/> }
      </button>
    }
    // This is where the names were, so it waits, or a stray click could throw the morning away.
    <SleepButton is_offered={today.is_over()}/>
  </div>
}

pub view SleepButton(is_offered: Bool) {
  <button class="sleep" disabled={not is_offered} on.click={tale.sleep_again()}>
    "Sleep, and wake another night"
  </button>
}
