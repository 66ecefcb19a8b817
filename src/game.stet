// The rules of a turn: the player says something, its listener answers, and everyone who's talking
// hauls. Nothing here is worded for the player.
import arrays
import random
import ./family { Relative }
import ./moods { Mood, State }
import ./piano { Piano }

pub type Act =
  | ask_story
  | mumble(Text)  // Nobody understood it. The text is the word that carried best.

pub data Remark { listener: Relative, act: Act }

pub type Reply = story | misheard(Text) | still_sulking(moods.Grievance)

// What happened in one turn. `states` are those that everyone hauled in.
pub data Turn { reply: (Relative, Reply)?, states: [State; 6], before: Piano }

pub type Game { pub readonly piano: Piano, pub readonly states: [State; 6] }

// Everyone begins at once, and the seed decides who runs out of breath first.
pub fn Game.new(seed: u64) -> Game {
  var rng = random.new(seed), breaths: [family.Turns; 6] = [2, 3, 4, 5, 6, 7]
  rng.shuffle(edit breaths)
  Game { piano: Piano.new(), states: arrays.map(breaths, breath => State.talking(:steady, breath)) }
}

pub fn Game.state(self, who: Relative) -> State { @states[Int(who)] }

// Plays one turn, in which the player may say nothing.
pub fn Game.play(edit self, remark: Remark?) -> Turn {
  // A rope only rises while its relative is talking.
  claim every at in 0..6 {
    result.states[at] is :talking(_, _) or @piano.heights[at] == old @piano.heights[at]
  }

  before = @piano
  var reply: (Relative, Reply)? = none
  if remark is some(said) { reply = (said.listener, @answer(said.listener, said.act)) }

  states = @states
  @piano.haul(arrays.map(states, state => state.pull()))
  for who in Relative.all {
    @states[Int(who)] = @state(who).later(who, @piano.height(who) == piano.top)
  }

  Turn { reply, states, before }
}

fn Game.answer(edit self, who: Relative, act: Act) -> Reply {
  if @state(who) is :sulking(grievance) { return :still_sulking(grievance) }

  match act {
    :ask_story => @stir(who, :steady, :story)
    :mumble(word) => {
      @states[Int(who)] = @state(who).nudged()
      :misheard(word)
    }
  }
}

fn Game.stir(edit self, who: Relative, mood: Mood, take reply: Reply) -> Reply {
  @states[Int(who)] = moods.stirred(who, mood)
  reply
}
