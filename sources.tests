// Places after an exception that say where everything comes from.
import ./stage { summary }
import ./store { store }

test "\"out of\", \"off\" and \"off of\" say where everything comes from" {
  expect store.reply("take everything but the key out of the red box") == "get coin"
  expect store.reply("take the boxes except the red one off the table") == "get blue_box"
  expect store.reply("take everything but the lamp off of the table") == "get red_box blue_box"
}

test "a place isn't a source if it's all that describes the exception, or follows \"that is\"" {
  word = each("from", "off", "off of")
  expect store.reply("take the boxes except the ones {word} the table") == "get green_box"
  expect store.reply("take the boxes except the red one that is {word} the table")
    == "get blue_box green_box"
}

test "\"off\" after an exception may still be a pattern's last word" {
  expect store.reply("turn everything but the lamp off")
    == "turn_off red_box blue_box green_box red_cup blue_cup key coin"
  expect store.reply("turn everything but the lamp off the table off")
    == "turn_off red_box blue_box"
}

test "\"off\" after an exception may come before a pattern's target" {
  var parser = store.parser()
  parser.add("move", "lift <things> off <target>")
  expect summary(parser.hear("lift the boxes except the red one off the table", store.scene()))
    == "move blue_box green_box -> table"
}
