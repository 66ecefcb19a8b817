fn input(typed: Str) -> Input { read(typed, Context { facing: :otto }) }

expect input("") == :command(:look)
expect input("?") == :command(:help)
expect input(" QUIT. ") == :command(:quit)
expect input("!!!") == :remark(Remark { listener: :otto, act: :mumble("") })
expect input("Grandfather, how did you get it?") == :to_grandfather
expect input("Grandfather says it was cards") is :remark(_)
