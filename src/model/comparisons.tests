// Compares what the server shows of a campaign with the model's state.
import json
import ../scenes { admin, cover_of }
import ../sizes { BottleSize }
import ./steps { Campaign, as_json }

pub fn expect_server_agrees(campaign: Campaign) {
  expect_same_purchases(campaign)
  expect_same_instructions(campaign)
  expect_same_stock(campaign)
  expect_same_lines(campaign)
}

fn expect_same_purchases(campaign: Campaign) {
  (model, cover) = (campaign.model, cover_of(campaign.wine))
  expect cover.int_at("covered_ml") == model.covered_ml()
  expect cover.int_at("sold_ml") == model.sold_ml()

  lots = admin().get("/wines/{campaign.wine}/purchases")
  for at, lot in model.lots {
    expect lots.int_at("items.{at}.delivered_ml") == lot.shipped_ml
  }
}

pub fn expect_same_instructions(campaign: Campaign) {
  (model, listed) = (campaign.model, admin().get("/instructions/unconfirmed"))
  if model.status() is some(status) {
    expect listed.int_at("items.size") == 1 and listed.text_at("items.0.status") == status.name
    needed = if status == :assign_first {
      model.once_assigned().bottling()
    } else {
      model.bottling()
    }

    expect listed.json_at("items.0.needed") == as_json(needed)
  } else {
    expect listed.int_at("items.size") == 0
  }
}

fn expect_same_stock(campaign: Campaign) {
  stock = admin().get("/wines/{campaign.wine}/stock")
  for size in BottleSize.all {
    expect stock.int_at("{size.name}.cases") == campaign.model.cases.at(size)
    expect stock.int_at("{size.name}.loose") == campaign.model.loose.at(size)
  }
}

fn expect_same_lines(campaign: Campaign) {
  model = campaign.model
  expect admin().list_size("/orders") == model.lines.size + 2  // with the other wine's

  assignments = json.parse(admin().get("/assignments?wine_id={campaign.wine}&limit=100").body)
  for at, line in model.lines {
    (id, customer_id) = (campaign.lines[at].id, campaign.owner(at).id)
    shown = admin().get("/lines/{id}")
    expect shown.int_at("customer_id") == customer_id
    expect (shown.json_at("agreed_to_loose_at") != "null") == line.agrees
    expect shown.int_at("refunded_ml") == line.refunded_ml
    expect shown.int_at("substituted_ml") == line.substitutes.volume()
    expect shown.json_at("accepted_sizes") == json.encode(line.accepted)
    for size in BottleSize.all {
      given = assignments.at("items")
        .items()
        .filter(each => each.at("line_id").int() == id and each.at("size").text() == size.name)
      (cases, loose) = (line.cases.at(size), line.loose.at(size))
      expect given.all(each => each.at("customer_id").int() == customer_id)
      expect given.sum(each => each.at("cases").int()) == cases
      expect given.sum(each => each.at("loose").int()) == loose
      expect shown.int_at("assigned.{size.name}") == cases * model.per_case.at(size) + loose
      expect shown.int_at("ordered.{size.name}") == line.ordered.at(size)
      expect shown.int_at("owed.{size.name}") == line.owed.at(size)
    }
  }
}
