// How it sounds when gossip goes from one rope to another.
import ./family { Relative }
import ./game { Game, Relay }
import ./gossip { Matter, Telling }
import ./page { Page }
import ./reactions
import ./recanting
import ./replies
import ./tempers

pub fn write(edit page: Page, game: Game, relay: Relay) {
  (from, to) = (relay.heard.listener, relay.to)
  rumor = relay.heard.rumor
  if relay.outcome is :whispered(reply) {
    page.narrate(
      "{from.called} leans over to {to.called} and whispers that {reactions.sourced_clause(rumor, none)}."
    )
    replies.write(edit page, game, to, reply)
    return
  }

  page.speak_hearsay(
    from,
    "{to.called}! Have you been saying that {reactions.clause(rumor.matter, from, to)}?",
  )
  match relay.outcome {
    :whispered(_) => {}
    :acknowledged
        if game.has_confessed(to)
          and recanting.takes_back(to, rumor.matter, page.speeches, game.casebook) => {
      page.speak(to, recanting.to_challenge(to))
    }
    :acknowledged => page.speak_one_of(to, stands_by(to, rumor.matter))
    :took_credit => page.speak(to, takes_credit(to))
    :denied => {
      page.speak(to, denies(to))
      page.speak(from, blame(relay.heard))
      page.narrate(tempers.ties_off(from))
    }
  }
}

fn blame(heard: Telling) -> Text {
  match heard.teller {
    :player => "That one down there told me. I have been made a FOOL of."
    :relative(teller) => {
      "{teller.called} told me. And I can guess who down there started it. I've been made a FOOL of."
    }
  }
}

table stands_by(who: Relative, matter: Matter) -> List<Str> {
  :ida   | _               => ["I have, and I shall say it again after tea!", "Certainly. It's on the syllabus."]
  :bruno | _               => ["Saying it? I've been SINGING it!", "Every word! And I've left out the best bits!"]
  :felix | _               => ["I have. I didn't think it would carry.", "Yes, and I'm trembling, but yes."]
  :greta | :denial(:greta) => ["YES. Since this morning. Don't rub it in."]
  :greta | _               => ["YES. Thank you for noticing.", "For YEARS. Where have you all been?"]
  :zelda | _               => [
    "I have! What are you going to do, outlive me?",
    "And I'll have it on my headstone!",
  ]
  :otto  | _               => ["I stand by my statement.", "That is an accurate minute of my remarks."]
}

table takes_credit(who: Relative) -> Str {
  :ida   => "I don't recall... but it's well put, so I suppose I must have."
  :bruno => "Did I? Sounds like me! Big heart!"
  :felix => "I must have sighed it aloud."
  :greta => "...Might have. Don't go on about it."
  :zelda => "Probably. I say all sorts after sherry."
  :otto  => "I have no record of it, but I'm happy to countersign."
}

table denies(who: Relative) -> Str {
  :ida   => "I have said nothing of the kind. Who is your source?"
  :bruno => "Never! And I've said nearly everything! Who told you that?"
  :felix => "I? I haven't the energy. Whoever told you so?"
  :greta => "No! The first time I'm ever quoted, and it's WRONG! Who told you?"
  :zelda => "I never! When I say a thing, you'll hear it. Who told you?"
  :otto  => "I deny it, in triplicate. Who was your informant?"
}
