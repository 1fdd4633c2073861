// Head office's upkeep of the families and the promotions.
import tasks
import server/scenarios
import ./helpers { log_in, put_family, put_promotion, sell, summary, with_families, with_server }

with scenarios

test "head office keeps the families, and a product is in at most one" {
  with_server(() => {
    office = log_in("office")
    expect put_family(office, "kibble", "small large small").json_at("products")
      == `["small","large"]`
    expect put_family(office, "kibble", "").status() == 400
    expect put_family(office, "treats", "chew large").text_at("error") == "in_another_family"
    expect put_family(office, "kibble", "small").status() == 200
    expect put_family(office, "treats", "chew large").status() == 200
    expect office.delete("/families/kibble").status() == 204
    expect office.delete("/families/kibble").status() == 404
    expect office.get("/families").body
      == `{"families":[{"id":"treats","products":["chew","large"]}]}`
  })
}

test "when three families take one product at the same time, just one gets it" {
  with_server(() => {
    office = log_in("office")
    statuses = simulate(
      only: [],
      () => tasks.map_index(3, i => put_family(office, "f{i}", "hay own-{i}").status()),
    )
    expect statuses.sorted() == [200, 409, 409]
    expect office.get("/pairings").status() == 200
  })
}

test "head office keeps the promotion dates" {
  with_server(() => {
    office = log_in("office")
    expect put_promotion(office, "a", "2027-01-05", "2027-01-04").text_at("field") == "last_day"
    expect put_promotion(office, "a", "2027-01-04", "2027-01-04", "hay hay").json_at("products")
      == `["hay"]`
    expect put_promotion(office, "b", "2027-02-01", "2027-02-14").status() == 200
    expect office.delete("/promotions/a").status() == 204
    expect office.delete("/promotions/a").status() == 404
    expect office.get("/promotions").json_at("promotions")
      == `[{"id":"b","first_day":"2027-02-01","last_day":"2027-02-14"}]`

    // An empty list could be meant as no products or as all of them.
    no_products = `{"first_day":"2027-01-04","last_day":"2027-01-04","products":[]}`
    expect office.put("/promotions/c", no_products).status() == 400
  })
}

test "a promotion that lists a family's id is refused, and changes nothing" {
  with_families((office, york, _) => {
    for (times, words) in [(40, "f1 bowl"), (160, "hay")] { sell(york, times, words) }
    for (times, words) in [(40, "f1"), (10, "bowl"), (150, "hay")] {
      sell(york, times, words, "2027-01-11")
    }

    expect put_promotion(office, "p", "2027-01-04", "2027-01-10", "f1").status() == 200
    saved = office.get("/promotions").body
    for words in ["food", "f1 food", "f1 food bowls"] {
      reply = put_promotion(office, "p", "2027-01-04", "2027-01-10", words)
      expect reply.status() == 400 and reply.text_at("field") == "products"
      expect reply.text_at("message").contains("food") and not reply.contains("bowls")
      expect office.get("/promotions").body == saved
      expect summary(office.get("/pairings")) == ["bowl+f1 40 promotion"]
    }

    expect put_promotion(office, "p", "2027-01-04", "2027-01-10", "f1 never-sold").status() == 200
  })
}

test "the refusal of a promoted family has its id just as it was saved" {
  with_server(() => {
    office = log_in("office")
    _ = put_family(office, "12%22-bowls", "b1")
    reply = put_promotion(office, "p", "2027-01-04", "2027-01-10", `12"-bowls`)
    expect reply.text_at("error") == "bad_request"
    expect reply.text_at("message") == `products: 12"-bowls is a family, so list its products`
  })
}

test "a product that shares a family's id can be promoted once any family lists it" {
  with_families((office, _, _) => {
    _ = put_family(office, "hay", "hay")
    _ = put_family(office, "treats", "chew food")
    for code in ["hay", "food", "Bowls"] {
      expect put_promotion(office, "p", "2027-01-04", "2027-01-10", code).status() == 200
    }
  })
}

test "a promotion is checked against just the families that are saved at that moment" {
  with_server(() => {
    office = log_in("office")
    expect put_promotion(office, "p", "2027-01-04", "2027-01-10", "toys").status() == 200
    saved = office.get("/promotions").body
    expect put_family(office, "toys", "ball").status() == 200
    expect office.get("/promotions").body == saved
    expect put_promotion(office, "q", "2027-01-04", "2027-01-10", "ball").status() == 200
    expect put_promotion(office, "p", "2027-01-04", "2027-01-10", "toys").status() == 400

    expect office.delete("/families/toys").status() == 204
    expect put_promotion(office, "p", "2027-01-04", "2027-01-10", "toys").status() == 200
  })
}

test "families and promotions are listed 200 at a time" {
  with_server(() => {
    office = log_in("office")
    for i in 100..=300 {
      _ = put_family(office, "{i}", "p{i}")
      _ = put_promotion(office, "{i}", "2027-01-04", "2027-01-04")
    }

    for list in ["families", "promotions"] {
      first = office.get("/{list}")
      last = office.get("/{list}?cursor={first.text_at("next")}")
      expect first.int_at("{list}.size") == 200 and last.int_at("{list}.size") == 1
      expect last.text_at("{list}.0.id") == "300" and not last.contains("next")
    }
  })
}
