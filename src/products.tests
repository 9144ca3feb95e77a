import keys
import server/scenarios
import ./scene { with_depot }

with scenarios
with Keys, keys.KeyChecks = scene.test_keys()

test "a buyer adds and changes products, and a picker only reads them" {
  with_depot(crew => {
    expect scene.put_product(crew.picker, "lemon").status() == 403
    expect crew.picker.get("/depots/north/products/lemon").status() == 404

    expect scene.put_product(crew.buyer, "lemon", case_size: 6).status() == 204
    expect scene.put_product(crew.buyer, "lemon", case_size: 12).status() == 204
    expect scene.put_product(crew.buyer, "lemon", case_size: 0).status() == 400
    expect crew.picker.get("/depots/north/products/lemon").int_at("case_size") == 12
  })
}

test "a lead time begins at 0, and stays as it was when it's left out" {
  with_depot(crew => {
    path = "/depots/north/products/plain"
    expect crew.picker.get(path).int_at("lead_days") == 0

    for (sent, status, shown) in [
      (some(5), 204, 5),
      (none, 204, 5),
      (some(367), 400, 5),
      (some(-1), 400, 5),
      (some(366), 204, 366),
      (some(0), 204, 0),
    ] {
      expect scene.put_product(crew.buyer, "plain", lead_days: sent).status() == status
      expect crew.picker.get(path).int_at("lead_days") == shown
    }

    details = `{"name":"Plain","case_size":1,"return_minutes":60,"lead_days":null}`
    expect crew.buyer.put(path, details).status() == 400
    _ = scene.put_product(crew.buyer, "almond", lead_days: 3)
    expect crew.picker.get("/depots/north/products").int_at("items.0.lead_days") == 3
  })
}

test "products are listed a page at a time" {
  with_depot(crew => {
    first = crew.picker.get("/depots/north/products?limit=3")
    expect first.int_at("items.size") == 3
    rest = crew.picker.get("/depots/north/products?after={first.text_at("next")}")
    expect rest.int_at("items.size") == 1 and rest.text_at("items.0.sku") == "vanilla"
  })
}
