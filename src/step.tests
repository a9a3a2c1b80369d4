test "every field of a step is read" {
  found = parse("""
    \{"name":"clean","iteration":"1990","inputs":["raw"],"output":"panel","rows":9,"members":"m",
    "order":"o","counts":\{"wage.missing":2},"texts":\{"state.mode":"NY"},"printed":"0.12**"}
    """)
  expect found == Step {
    name: "clean",
    iteration: "1990",
    inputs: ["raw"],
    output: "panel",
    summary: Summary {
      rows: 9,
      members: "m",
      order: "o",
      counts: Map.of_pairs([("wage.missing", 2)]),
      texts: Map.of_pairs([("state.mode", "NY")]),
      printed: "0.12**",
    },
  }
}

test "a result has its step's name unless it's given another" {
  expect parse(`{"name":"load","rows":0}`).output == "load"
}

test "a decimal keeps every digit, and may be a number, a string or null" {
  found = parse(`{"name":"x","decimals":{"a":0.10000000000000000001,"b":"-inf","c":null,"d":1E+2}}`)
  expect found.summary.decimals.map((_, value) => "{value}")
    == ["0.10000000000000000001", "-Inf", "NA", "1E+2"]
}

test "a malformed step is refused" {
  text = each(
    "",
    `{"rows":1}`,
    `{"name":"","rows":1}`,
    `{"name":"x"}`,
    `{"name":"x","rows":-1}`,
    `{"name":"x","rows":1.5}`,
    `{"name":"x","rows":1,"decimal":{}}`,
    `{"name":"x","decimals":{"a":"many"}}`,
    `{"name":"x","decimals":{"a":1e1000}}`,
    `{"name":"x","counts":{"a":1,"a":2}}`,
    `{"name":"x","printed":0.120}`,
  )
  expect parse(text) fails Refusal { code: :bad, .. }
}

test "a refused step's explanation is one line, whatever was sent" {
  _ = parse(`{"name":"x","a\nb":1}`) catch refusal {
    expect refusal.explanation.lines().size == 1
    return
  }

  panic("an unknown field is refused")
}
