// Puts a relative's reply into their own words.
import ./answers
import ./family { Relative }
import ./game { Game, Reply }
import ./gossip { Matter, Telling }
import ./history
import ./mishearing
import ./moods { Grievance }
import ./notebook
import ./opinions
import ./page { Page }
import ./paper_texts
import ./reactions
import ./recanting
import ./stories
import ./tempers

pub fn write(edit page: Page, game: Game, who: Relative, reply: Reply) {
  if game.has_confessed(who) and recanted(who, reply) is some(line) {
    page.speak(who, line)
    return
  }

  match reply {
    :story if game.has_confessed(who) => page.speak_one_of(who, history.amended_verses(who))
    :story => page.speak_one_of(who, stories.verses(who))
    :misheard(word) => mishearing.write(edit page, who, word)
    :flattered => page.speak_one_of(who, tempers.flattered(who))
    :heard_that_compliment => page.speak(who, tempers.heard_that_compliment(who))
    :offended => {
      page.speak(who, tempers.offended(who))
      page.narrate(tempers.ties_off(who))
    }
    :still_sulking(grievance) => {
      page.speak_one_of(who, tempers.sulks(who))
      page.narrate(remedy(grievance))
    }
    :mended => {
      page.speak_one_of(who, tempers.mended(who))
      page.narrate("{who.called} unties the rope.")
    }
    :nothing_to_forgive => page.speak(who, tempers.nothing_to_forgive(who))
    :reminisces => page.speak_one_of(who, tempers.reminisces(who))
    :hushed => page.speak(who, tempers.hushed(who))
    :reacts(matter) => page.speak(who, reaction(who, matter))
    :old_news(telling) => {
      page.speak_hearsay(who, "{reactions.to_old_news(who)} {reactions.recollection(telling)}")
    }
    :recalls([]) => page.speak(who, reactions.heard_nothing(who))
    :recalls(tellings) => recall(edit page, who, tellings)
    :testifies(testimony) => {
      page.speak(who, answers.speech(who, testimony.topic, game.has_confessed(who)))
      if not testimony.recalled.is_empty() { recall(edit page, who, testimony.recalled) }
      if testimony.clue is some(clue) { notebook.write_new_clue(edit page, clue) }
    }
    :opinion(whom) => page.speak(who, opinions.of(who, whom))
    :opinion_of_grandfather => page.speak(who, opinions.of_grandfather(who))
    :evades => page.speak(who, history.evasion(who))
    :confesses => {
      page.speak(who, history.confession(who))
      notebook.write_progress(edit page, game)
    }
    :examines(paper) => page.speak(who, paper_texts.comment(who, paper))
    :ordered => page.speak(who, tempers.ordered(who))
  }
}

fn recall(edit page: Page, who: Relative, tellings: [Telling]) {
  page.speak_hearsay(who, tellings.map(telling => reactions.recollection(telling)).join(" "))
}

fn recanted(who: Relative, reply: Reply) -> Str? {
  match reply {
    :reacts(:version(whose)) => recanting.to_version(who, whose)
    :reacts(:yarn(_)) => recanting.to_yarn(who)
    :opinion_of_grandfather => recanting.of_grandfather(who)
    else => none
  }
}

fn reaction(who: Relative, matter: Matter) -> Str {
  match matter {
    :version(whose) => reactions.to_version(who, whose)
    :denial(whose) if whose == who => reactions.to_contradiction(who)
    :praise(whom) if whom == who => reactions.to_praise(who)
    :abuse(whom) if whom == who => reactions.to_abuse(who)
    :denial(_) | :praise(_) | :abuse(_) | :aside(_, _) => reactions.to_tidbit(who)
    :secret(_) => history.wonder(who)
    :yarn(_) => reactions.to_yarn(who)
  }
}

table remedy(grievance: Grievance) -> Str {
  :ignored  => "(A compliment would mend this, or an apology.)"
  :duped    => "(Flattery won't do, after a fib. It will have to be an apology.)"
  :insulted => "(You could say that you're sorry, or think of something nice.)"
}
