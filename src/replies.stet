// Puts a relative's reply into their own words.
import ./family { Relative }
import ./game { Reply }
import ./page { Page }
import ./stories

pub fn write(edit page: Page, who: Relative, reply: Reply) {
  match reply {
    :story => page.speak_one_of(who, stories.verses(who))
    :misheard(_) => page.speak(who, "What?")
    :still_sulking(_) => page.speak_one_of(who, stories.sulks(who))
  }
}
