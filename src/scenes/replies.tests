// Ways to read and check a reply, which scenes on several topics share.
import json
import server/scenarios { Reply }
import ../model/ledger { Cash }
import ../model/reports { Point }

pub fn expect_refusal(reply: Reply, refusal: Str) {
  expect "{reply.status()} {reply.text_at("error")}" == refusal
}

pub fn expect_bad_field(reply: Reply, field: Str) {
  expect reply.status() == 400 and reply.text_at("field") == field
}

pub fn items_of(page: Reply, list: Str) -> List<Text> {
  List.filled_by(page.int_at("{list}.size"), i => page.json_at("{list}.{i}"))
}

// The best markup, its chance, and the number of results that it rests on.
pub fn gist_of(advice: Reply) -> Text {
  ["best.markup", "best.chance", "results"].map(field => advice.json_at(field)).join(" ")
}

pub fn chance_at(advice: Reply, markup: Cash) -> reports.FourPlaces? {
  json.decode<List<Point>>(advice.json_at("curve")).first_where(it => it.markup == markup)?.chance
}

pub const no_settings = `{"spreads":[],"next":null}`
