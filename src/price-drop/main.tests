// These tests run the real main on a simulated machine.
import json
import server/scenarios { CommandResult, run_command, start_command }

const example: [u8] = embed "../../examples/coffee.json"

fn with_tool(scene: fn()) {
  scenarios.run(main, autostart: false, files: [("coffee.json", example.utf8_lossy())], scene)
}

// Runs the example with one piece of its text replaced.
fn run_with(original: Str, replacement: Str) -> CommandResult {
  expect example.contains(original)
  run_command("", input: example.utf8_lossy().replace(original, replacement))
}

test "the example pays a drop, then a further drop, and refuses a late claim" with scenarios {
  cost = `"paid_cents":2940,"cost":{"shelf_cents":3000,"coupon_cents":300,"delivery_cents":240},`
  catering = `{"offer":"catering-box","total_cents":5000,`
    + `"reasons":["not_in_group","below_minimum","pack_size"]}`
  first = `{"order":"A100","line":"1","at":"2027-01-04T12:00:00.000Z","decision":{`
    + `"refund_cents":150,"already_refunded_cents":0,`
    + cost
    + `"best":{"offer":"own-sale","seller":"us","available_at":"2027-01-03T00:00:00.000Z",`
    + `"packs":3,"pack_size":20,"goods_cents":2550,"delivery_cents":240,"total_cents":2790},`
    + `"rejected":[`
    + catering
    + `,{"offer":"rival-30","total_cents":2399,"reasons":["out_of_stock"]}]}}`
  second = `{"order":"A100","line":"1","at":"2027-01-08T12:00:00.000Z","decision":{`
    + `"refund_cents":391,"already_refunded_cents":150,`
    + cost
    + `"best":{"offer":"rival-30","seller":"rival","available_at":"2027-01-07T09:00:00.000Z",`
    + `"packs":2,"pack_size":30,"goods_cents":1900,"delivery_cents":499,"total_cents":2399},`
    + `"rejected":[{"offer":"own-sale","total_cents":2790,"reasons":["beaten"]},`
    + catering
    + `]}}`
  third = `{"order":"A100","line":"2","at":"2027-02-01T12:00:00.000Z","refused":"too_late"}`
  with_tool(() => {
    expect run_command("coffee.json") == CommandResult { stdout: "{first}\n{second}\n{third}\n" }
    expect run_command("--pretty coffee.json").stdout.contains(`    "refund_cents": 391,`)
  })
}

test "refunds from an earlier run aren't paid again" with scenarios {
  with_tool(() => {
    output = run_with(`"refunds": [`, `"refunds": [{"order":"A100","line":"1","cents":541}`).stdout
    expect output.count(`"refund_cents":0,"already_refunded_cents":541,`) == 2
  })
}

test "each earlier refund and each claim goes to its own order and line" with scenarios {
  lines = `[{"id":"1","product":"tea","category":"food","pack_size":1,"packs":1,"price_cents":900},`
    + `{"id":"2","product":"mug","category":"kitchen","pack_size":1,"packs":1,"price_cents":500}]`
  rest = `"buyer":{"region":"north"},"placed_at":"2027-01-01T00:00:00Z","lines":` + lines
  input = `{"policy":{"window_days":14,"category_window_days":{"food":1}},`
    + `"orders":[{"id":"A",`
    + rest
    + `},{"id":"B",`
    + rest
    + `}],`
    + `"offers":[{"id":"mugs","product":"mug","seller":"us","pack_size":1,"price_cents":400,`
    + `"delivery":"free","starts_at":"2027-01-02T00:00:00Z",`
    + `"stock":[{"at":"2027-01-01T00:00:00Z","packs":1}]}],`
    + `"refunds":[{"order":"B","line":"2","cents":10},{"order":"A","line":"1","cents":5},`
    + `{"order":"B","line":"2","cents":20}],`
    + `"claims":[{"order":"B","line":"2","at":"2027-01-04T00:00:00Z"},`
    + `{"order":"A","line":"2","at":"2027-01-03T00:00:00Z"},`
    + `{"order":"A","line":"1","at":"2027-01-03T00:00:00Z"}]}`
  with_tool(() => {
    output = run_command("", input: input).stdout
    answers = output.lines()
    expect answers.size == 3
    expect answers[0].contains(`"refund_cents":70,"already_refunded_cents":30,"paid_cents":500,`)
    expect answers[1].contains(`"refund_cents":100,"already_refunded_cents":0,"paid_cents":500,`)
    expect answers[2].contains(`"refused":"too_late"`)
  })
}

test "a decision on alike lines says what they have together" with scenarios {
  mugs = `"product": "mug", "category": "kitchen", "pack_size": 1,`
  more_pods = `"product": "coffee-pods", "category": "food", "pack_size": 20,`
  expected = `"refund_cents":150,"already_refunded_cents":0,"paid_cents":2940,`
    + `"cost":{"shelf_cents":3000,"coupon_cents":300,"delivery_cents":240},`
    + `"together":{"lines":2,"paid_cents":4900,"share_cents":150},"best":{`
  with_tool(() => { expect run_with(mugs, more_pods).stdout.contains(expected) })
}

// Four boxes of tea at $10, which cost $8 from day 1.
const tea_batch = `{"policy":{"window_days":14},`
  + `"orders":[{"id":"A","buyer":{"region":"n"},"placed_at":"2027-01-01T00:00:00Z","lines":`
  + `[{"id":"1","product":"tea","category":"food","pack_size":1,"packs":4,"price_cents":1000}]}],`
  + `"offers":[{"id":"sale","product":"tea","seller":"rival","pack_size":1,"price_cents":800,`
  + `"delivery":"free","starts_at":"2027-01-02T00:00:00Z",`
  + `"stock":[{"at":"2027-01-01T00:00:00Z","packs":9}]}]}`

const day_5 = "2027-01-06T00:00:00Z"

// An entry of `claims` or `refunds` for the tea, with the fields that the command reads.
data Entry is json.Json {
  order: Text = "A",
  line: Text = "1",
  at: Text? = none,
  return_packs: Int? = none,
  cents: Int? = none,
  packs: Int? = none,
}

fn a_claim(at: Str = day_5) -> Entry { Entry { at } }
fn a_return(packs: Int) -> Entry { Entry { at: day_5, return_packs: packs } }
fn earlier_refund(cents: Int) -> Entry { Entry { cents } }
fn earlier_return(packs: Int, cents: Int) -> Entry { Entry { packs, cents } }

// Each of `fields` is a path in the batch, such as "offers.0.regions", and the JSON to put there.
fn run_on_tea(
  refunds: [Entry] = [],
  claims: [Entry] = [a_claim()],
  fields: [(Str, Str)] = [],
) -> CommandResult {
  var input = json.parse(tea_batch).tree()
  _ = input.put("refunds", json.parse(json.encode(copy refunds)).tree())
  _ = input.put("claims", json.parse(json.encode(copy claims)).tree())
  for (path, value) in fields {
    expect input.put_at(path.split('.').list(), json.parse(value).tree())
  }

  run_command("", input: input.json())
}

test "returns and claims are answered in the order listed" with scenarios {
  with_tool(() => {
    claims = [a_return(packs: 1), a_claim(), a_return(packs: 4), a_return(packs: 3), a_claim()]
    output = run_on_tea(claims: claims).stdout
    start = `{"order":"A","line":"1","at":"2027-01-06T00:00:00.000Z",`
    expect output.lines().map(answer => answer.trim_prefix(start)) == [
      `"returned":{"refund_cents":1000,"value_cents":1000,"kept_packs":3}}`,
      `"decision":{"refund_cents":600,"already_refunded_cents":0,"paid_cents":3000,`
        + `"cost":{"shelf_cents":3000,"coupon_cents":0,"delivery_cents":0},"kept_packs":3,`
        + `"best":{"offer":"sale","seller":"rival","available_at":"2027-01-02T00:00:00.000Z",`
        + `"packs":3,"pack_size":1,"goods_cents":2400,"delivery_cents":0,"total_cents":2400},`
        + `"rejected":[]}}`,
      `"refused":"too_many_packs"}`,
      `"returned":{"refund_cents":2400,"value_cents":3000,"kept_packs":0}}`,
      `"refused":"all_returned"}`,
    ]
  })
}

test "earlier refunds and returns are applied in the order listed" with scenarios {
  (money, box) = (earlier_refund(cents: 400), earlier_return(packs: 1, cents: 900))
  with_tool(() => {
    expect run_on_tea(refunds: [money, box]).stdout.contains(`"already_refunded_cents":300,`)
    expect run_on_tea(refunds: [box, money]).stdout.contains(`"already_refunded_cents":400,`)
    all_back = [earlier_return(packs: 4, cents: 3900), earlier_refund(cents: 100)]
    expect run_on_tea(refunds: all_back).stdout.contains(`"refused":"all_returned"`)
  })
}

test "a fee that's given back is only money, unless it's added to its return" with scenarios {
  (refunds, for_claim, for_return): (List<Entry>, Int, Int) = each(
    ([earlier_return(packs: 1, cents: 800), earlier_refund(cents: 200)], 400, 2800),
    ([earlier_return(packs: 1, cents: 1000)], 600, 3000),
  )
  with_tool(() => {
    expect run_on_tea(refunds).stdout.contains("\"refund_cents\":{for_claim},")
    expect run_on_tea(refunds, claims: [a_return(packs: 3)]).stdout
      .contains("\"refund_cents\":{for_return},")
  })
}

test "a return that makes no sense is bad input" with scenarios {
  with_tool(() => {
    on_tea = "refund on order A, line 1:"
    (outcome, message) = each(
      (
        run_on_tea(claims: [a_claim(), a_return(packs: 0)]),
        `"claims[1].return_packs": must be at least 1`,
      ),
      (
        run_on_tea(refunds: [earlier_return(packs: 0, cents: 0)]),
        `"refunds[0].packs": must be at least 1`,
      ),
      (
        run_on_tea(refunds: [earlier_return(packs: 5, cents: 0)]),
        "{on_tea} it returns more packs than are still kept",
      ),
      (
        run_on_tea(refunds: [earlier_return(packs: 4, cents: 3900), earlier_refund(cents: 101)]),
        "{on_tea} the line's refunds would exceed what was paid for it",
      ),
    )
    expect outcome == CommandResult { exit_code: 1, stderr: "price-drop: {message}\n" }
  })
}

test "a decision has bonus_cents only if the policy has a bonus" with scenarios {
  with_tool(() => {
    without = run_on_tea().stdout
    expect without.contains(`"refund_cents":800,`) and not without.contains("bonus")
    expect run_on_tea(fields: [("policy.bonus_percent", "0")]).stdout == without

    (percent, refund, bonus) = each((10, 880, 80), (100, 1600, 800))
    expect run_on_tea(fields: [("policy.bonus_percent", "{percent}")]).stdout
      == without
        .replace(`"refund_cents":800`, "\"refund_cents\":{refund}")
        .replace(`"best"`, "\"bonus_cents\":{bonus},\"best\"")
  })
}

test "names match exactly, in any order and however often they're listed" with scenarios {
  (path, names, reason) = each(
    ("offers.0.regions", `["s","n","n"]`, ""),
    ("offers.0.regions", `["N"]`, "other_region"),
    ("offers.0.regions", `[]`, "other_region"),
    ("offers.0.groups", `[]`, "not_in_group"),
    ("policy.excluded_sellers", `["rival","other","rival"]`, "excluded_seller"),
    ("policy.excluded_sellers", `["Rival"]`, ""),
  )
  with_tool(() => {
    output = run_on_tea(fields: [(path, names)]).stdout
    if reason == "" {
      expect output.contains(`"refund_cents":800,`)
    } else {
      expect output.contains(`"refund_cents":0,`) and output.contains("\"reasons\":[\"{reason}\"]")
    }
  })
}

test "times may be in any zone, and are answered in UTC" with scenarios {
  with_tool(() => {
    output = run_on_tea(
      claims: [a_claim(at: "2027-01-15T08:59:59+09:00"), a_claim(at: "2027-01-14T19:00:00-05:00")],
      fields: [("orders.0.placed_at", `"2027-01-01T01:00:00+01:00"`)],
    ).stdout
    answers = output.lines()
    expect answers.size == 2
    expect answers[0].contains(`"at":"2027-01-14T23:59:59.000Z","decision":{"refund_cents":800,`)
    expect answers[1].contains(`"at":"2027-01-15T00:00:00.000Z","refused":"too_late"`)
  })
}

test "with no claims nothing is printed, but the input is still checked" with scenarios {
  message = "refund on order A, line 1: the line's refunds would exceed what was paid for it"
  with_tool(() => {
    expect run_on_tea(claims: []) == CommandResult { exit_code: 0, stdout: "", stderr: "" }
    expect run_on_tea(refunds: [earlier_refund(cents: 4001)], claims: [])
      == CommandResult { exit_code: 1, stderr: "price-drop: {message}\n" }
  })
}

test "a bonus that isn't a whole number from 0 to 100 is bad input" with scenarios {
  percent = each("-1", "101", "2.5", `"10"`, "true", "null")
  with_tool(() => {
    outcome = run_on_tea(fields: [("policy.bonus_percent", percent)])
    expect outcome.exit_code == 1 and outcome.stdout == ""
    expect outcome.stderr.starts_with(`price-drop: "policy.bonus_percent": `)
  })
}

test "bad input is named, and nothing is decided" with scenarios {
  (original, replacement, message) = each(
    (
      `"groups"`,
      `"group"`,
      `"offers[1].group": line 21: group isn't allowed here. Did you mean groups?`,
    ),
    (`"price_cents": 850`, `"price_cents": -1`, `"offers[0].price_cents": must be at least 0`),
    (`"pack_size": 30`, `"pack_size": 0`, `"offers[2].pack_size": must be at least 1`),
    (
      `"min_packs": 2`,
      `"min_packs": 2, "max_packs": 1`,
      `"offers[1]": has a max_packs below its min_packs`,
    ),
    ("2027-01-06", "2027-01-03", `"offers[0]": has to end after it starts`),
    ("2027-01-07T09", "2027-01-02T00", `"offers[2].stock": has to be in order of time`),
    ("rival-30", "own-sale", "offer own-sale: another offer has the same id"),
    (`"id": "2"`, `"id": "1"`, "order A100: two of its lines have the same id"),
    (
      `"refunds": [`,
      `"refunds": [{"order":"A100","line":"1","cents":2941}`,
      "refund on order A100, line 1: the line's refunds would exceed what was paid for it",
    ),
  )
  with_tool(() => {
    expect run_with(original, replacement)
      == CommandResult { exit_code: 1, stderr: "price-drop: {message}\n" }
  })
}

test "damaged input is refused whole or answered whole" (position: u16, new_byte: u8?) {
  var input = copy example, answers = 0
  index = Int(position) % input.size
  if new_byte is some(byte) { input[index] = byte } else { input.truncate(index) }
  batch.run(input, _ => answers += 1) catch _ {
    expect answers == 0
    return
  }

  expect answers == 3
}

test "an unknown option is named, and nothing is decided" with scenarios {
  with_tool(() => {
    outcome = run_command("--nope coffee.json")
    expect outcome.exit_code == 2 and outcome.stdout == "" and outcome.stderr.contains("--nope")
  })
}

test "a missing file is reported" with scenarios {
  with_tool(() => {
    expect run_command("x")
      == CommandResult { exit_code: 2, stderr: "price-drop: \"x\": no such file or folder\n" }
  })
}

test "a reader that goes away ends the tool with 141" with scenarios {
  with_tool(() => {
    process = start_command("coffee.json")
    process.close_output()
    expect process.wait_for_exit(1m) == 141
  })
}
