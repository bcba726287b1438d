// A place in the middle of a list that holds nothing, but that the verb could act on.
import ./house { reply }

const with_fan = "the lights in the kitchen, the fan and the hall"

test "a middle place that holds nothing and suits is a problem" {
  expect reply("turn off {with_fan}") == `Nothing here fits "the lights in the fan".`
}

test "one that doesn't suit needs no question, and nor does a last item that does" {
  expect reply("turn off the lights in the kitchen, the garage and the hall")
    == "off light#kitchen light#hall"
  expect reply("turn off the lights in the kitchen, the hall and the fan")
    == "off light#kitchen light#hall fan#kitchen"
}
