import ./piano
import ./session { Playthrough, after }

test "someone who's only given orders ties off, and the street says what she wanted" {
  var session = after(["hush, Greta", "pull, Greta"])
  expect session.game().state(:greta) is :silent(_)

  answer = session.say("pull, Greta")
  expect session.game().state(:greta) == :sulking(:ignored) and answer.contains("Greta ties off.")
  expect not answer.contains("Nobody has said a word") and answer.contains("conversation")
  expect session.say("sorry, Greta").contains("Greta unties the rope.")
}

// The ways to pass a turn that leave someone silent.
type Neglect = wait | order | hush | talk_to_another

// Plays until they tie off, and checks the reason that's given against what's been on the page.
fn Playthrough.neglect(edit self, who: Relative, turns: [Neglect]) {
  (name, other) = (who.called, who.neighbor().neighbor().called)
  var was_spoken_to = false
  for at in 0..turns.size + 20 {
    turn = turns.get(at) else :wait
    answer = @say(match turn {
      :wait => "wait"
      :order => "pull, {name}"
      :hush => "hush, {name}"
      :talk_to_another => "{other}, go on"
    })

    is_gossiping = answer.contains("{name} leans over")
      or answer.contains("{name.upper_ascii()}: {who.neighbor().called}! Have you")
    was_spoken_to =
      @game().state(who) is not :talking(_, _) and (was_spoken_to or turn is :order or is_gossiping)
    if @game().state(who) is :sulking(_) {
      expect answer.contains("Nobody has said a word to {name}") == not was_spoken_to
      expect answer.contains("{name} has waited too long for some conversation") == was_spoken_to
      return
    }

    if @game().piano.height(who) == piano.top { return }
  }

  panic("they never tied off")
}

test "the street's reason for a sulk says whether they've had an order to pull, or a reply" (
  seed: u64,
  who: Relative,
  turns: List<Neglect>,
) {
  set_time_limit(120s)
  var session = Playthrough.new(seed)
  session.neglect(who, turns)
}

test "a sulk that's been mended leaves no mark on the next one" {
  var session = after(["hush, Greta", "pull, Greta", "pull, Greta", "sorry, Greta"])
  session.neglect(:greta, [])
}

test "the street counts an answer to somebody's gossip as a word to them" {
  told = each("Otto wears a wig", "Bruno says it was won at cards")
  var session = after(["tell Ida that {told}", "hush, Ida"])
  session.neglect(:ida, [])
}
