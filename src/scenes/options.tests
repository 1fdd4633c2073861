// The names and values that a report's query may have, and the order of its refusals.
import sim
import server/scenarios { anonymous }
import ./helpers {
  add_person, add_store, log_in, manager_of, open_store, receipt, report_paths, sell, summary,
  with_families, with_server,
}

with scenarios

// Each option in README.md, with a value that it allows.
const report_options: List<Text> = [
  "by=family", "separate=f1", "from=2027-01-04", "to=2027-01-10", "region=north", "min_count=1",
  "min_lift=2", "min_margin=1", "size=2", "product=f1", "family=food", "verdict=rare", "offset=1",
  "limit=1",
]

// Queries that are refused, under the name that's given in `field`.
const bad_values: List<(Text, List<Text>)> = [
  ("by", ["by=brand", "by="]),
  ("to", ["from=2027-01-05&to=2027-01-04"]),
  ("region", ["region=mars"]),
  ("min_count", ["min_count=0"]),
  ("min_lift", ["min_lift=1"]),
  ("min_margin", ["min_margin=11", "min_margin=-1", "min_margin=1.5", "min_margin=some"]),
  ("size", ["size=4"]),
  ("family", ["family=mat", "family=f1&by=family"]),
  ("verdict", ["verdict=good"]),
  ("offset", ["offset=-1"]),

  // Only a report by family takes a separate product, and only one.
  (
    "separate",
    [
      "separate=f1", "by=product&separate=f1", "by=family&separate=f1&separate=b1",
      "by=family&separate=f1&separate=f1", "by=family&separate=&separate=f1",
    ],
  ),
]

// Six faults of a query, each with the name that its refusal gives, in the order of those refusals.
const query_faults: List<(Text, Text)> = [
  ("x=1", "x"),
  ("size=4", "size"),
  ("region=mars", "region"),
  ("separate=a", "separate"),
  ("family=none", "family"),
  ("from=2027-01-05&to=2027-01-04", "to"),
]

test "each report takes its own options, and no other name" (drawn: Text, position: u8) {
  with_families((office, _, _) => {
    known = report_options[position % report_options.size].cut('=').0
    names: List<Text> = [drawn, "{known}{drawn}", known[1..], known.upper_ascii(), "region"]
    for path in report_paths {
      own = report_options.filter(option => option != "region=north" or not path.contains("york"))
      expect office.get("{path}?{own.join("&")}").status() == 200
      expect office.get("{path}?=north").status() == 400
      for name in names {
        if name == "" or own.any(option => option.cut('=').0 == name) { continue }
        var sent = copy own
        sent.insert(Sim.below(own.size + 1), name.percent_encode() + ["", "=", "=1"][Sim.below(3)])
        reply = office.get("{path}?{sent.join("&")}")
        expect reply.status() == 400 and reply.text_at("field") == name
      }
    }
  })
}

test "a report refuses a misspelled option, and names the first" {
  with_families((office, _, _) => {
    for (path, name) in [
      ("/pairings?regions=north", "regions"),
      ("/comparison?by=family&seperate=a&form=2027-01-04", "seperate"),
      ("/pairings?By=family", "By"),
      ("/pairings?x=", "x"),
      ("/pairings?min_count=0&x", "x"),
      ("/pairings?min+count=1", "min count"),
      ("/stores/york/pairings?region=north", "region"),
    ] {
      reply = office.get(path)
      expect reply.status() == 400 and reply.text_at("field") == name
    }

    expect office.get("/pairings?region=north&region=north&min_count=").status() == 200
    expect office.get("/pairings?&min%5Fcount=7&").int_at("min_count") == 7
    expect anonymous().get("/pairings?regions=north").status() == 401
  })
}

test "a route that isn't a report ignores a name that it doesn't take" {
  with_server(() => {
    office = log_in("office")
    expect open_store(office, "york").post("/receipts", receipt("1", "a b")).status() == 201
    for path in ["/stores", "/families", "/promotions", "/stores/york/receipts/1"] {
      reply = office.get("{path}?x=1")
      expect reply.status() == 200 and reply.body == office.get(path).body
    }
  })
}

test "each report refuses a bad value, and names its option" {
  with_families((office, york, _) => {
    for words in ["f1 b1", "hay"] { sell(york, 5, words) }
    for path in report_paths {
      for (name, queries) in bad_values {
        for query in queries {
          reply = office.get("{path}?{query}")
          expect reply.status() == 400 and reply.text_at("field") == name
        }
      }
    }
  })
}

test "an empty margin, family or product counts as left out" {
  with_server(() => {
    office = log_in("office")
    york = open_store(office, "york")
    for words in ["a b", "hay"] { sell(york, 5, words) }
    reply = office.get("/pairings?by=family&min_margin=&family=&product=")
    expect reply.body == office.get("/pairings?by=family").body
    expect reply.int_at("min_margin") == 3 and summary(reply) == ["a+b 5 tentative"]
  })
}

test "a query with several faults is refused for the same one, in whatever order it's written" {
  with_server(() => {
    office = log_in("office")
    add_store(office, "york", "north")
    for path in report_paths {
      faults = query_faults.filter(((_, name)) => name != "region" or not path.contains("york"))
      for at, (fault, name) in faults {
        left = faults[at..].map(((query, _)) => query).join("&")
        for query in [fault, left, left.split('&').list().reversed().join("&")] {
          reply = office.get("{path}?{query}")
          expect reply.status() == 400 and reply.text_at("field") == name
        }
      }
    }
  })
}

test "a manager is refused a report after its query is read, and before its other faults" {
  with_server(() => {
    office = log_in("office")
    add_store(office, "york", "north")
    add_store(office, "hull", "south")
    _ = add_person(office, "mia", manager_of("york"))
    mia = log_in("mia")
    for (fault, name) in query_faults {
      is_unreadable = name == "x" or name == "size"
      for path in ["/pairings", "/comparison"] {
        expect mia.get("{path}?{fault}").status() == if is_unreadable { 400 } else { 403 }
      }

      if name == "region" { continue }
      for path in ["/stores/hull/pairings", "/stores/none/pairings"] {
        expect mia.get("{path}?{fault}").status() == if is_unreadable { 400 } else { 404 }
      }
    }
  })
}
