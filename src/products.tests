import keys
import server/scenarios
import ./scene { with_depot }

with scenarios
with Keys, keys.KeyChecks = scene.test_keys()

test "a buyer adds and changes products, and a picker only reads them" {
  with_depot(crew => {
    expect scene.put_product(crew.picker, "lemon").status() == 403
    expect crew.picker.get("/depots/north/products/lemon").status() == 404

    expect scene.put_product(crew.buyer, "lemon", case_size: 6).status() == 204
    expect scene.put_product(crew.buyer, "lemon", case_size: 12).status() == 204
    expect scene.put_product(crew.buyer, "lemon", case_size: 0).status() == 400
    expect crew.picker.get("/depots/north/products/lemon").int_at("case_size") == 12
  })
}

test "products are listed a page at a time" {
  with_depot(crew => {
    first = crew.picker.get("/depots/north/products?limit=3")
    expect first.int_at("items.size") == 3
    rest = crew.picker.get("/depots/north/products?after={first.text_at("next")}")
    expect rest.int_at("items.size") == 1 and rest.text_at("items.0.sku") == "vanilla"
  })
}
