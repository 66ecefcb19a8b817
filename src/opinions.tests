import ./tones
import ./words

test "an opinion sounds as fond or as rude as it is, so it can be passed on in its own words" {
  (who, whom) = (each(Relative.all), each(Relative.all))
  (_, tone) = tones.found_in(words.split(of(who, whom))) else panic("it has no tone")
  expect (tone is :kind(_)) == is_fond(who, whom)
}
