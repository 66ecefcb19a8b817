fn input(typed: Str) -> Input { read(typed, Context { facing: :otto }) }

// What a line to Ida means.
fn act(typed: Str) -> Act {
  :remark(remark) = input(typed) else panic("it's a command")
  expect remark.listener == :ida
  remark.act
}

expect input("") == :command(:look)
expect input("?") == :command(:help)
expect input(" QUIT. ") == :command(:quit)
expect input("!!!") == :remark(Remark { listener: :otto, act: :mumble("") })

test "questions about the piano" {
  typed = each("Ida", "ask Aunt Ida", "Ida, how did he get it?", "ask ida about the piano")
  expect act(typed) == :ask_story
}

expect act("Ida, a purple wombat") == :mumble("purple")
expect act("Ida, you're looking RADIANT!") == :flatter("radiant")
expect act("flatter Ida") == :flatter("flatter")
expect act("Ida, you're not a fool") == :flatter("not fool")
expect act("Ida, aren't you clever") == :flatter("clever")
expect act("Ida, I've never seen anyone so strong") == :flatter("strong")
expect act("Ida, you old goat") == :insult
expect act("Ida, I don't believe you") == :insult
expect act("sorry Ida, I was a fool") == :apologize
expect act("Ida, what was it like when you were young?") == :recall_old_days
expect act("tell Ida to slow down") == :recall_old_days
expect act("hush, Ida") == :hush
expect act("Ida, don't stop") == :ask_story
expect act("good morning, Ida") == :ask_story
expect act("pull, Ida!") == :order_to_pull
