// Code between lines that start with three backticks.

import ./ways { joined_lines, unwrap_at, unwrap_each_way }

const code = "let total = stones * price + carts * fee + masons * day_rate\nprint(total)"

test "code between fences is left as it was" {
  text = "```\n{code}\n```"
  expect unwrap_at(text, 60).text == text and unwrap_each_way(text).text == text
}

test "a fence with no partner sets nothing apart" {
  expect joined_lines(unwrap_at("```\n{code}", 60)) == [2]
}
