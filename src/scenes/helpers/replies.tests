// Reads the server's replies, in forms that are short enough to write out in a scene.
import json
import server/scenarios { Reply }

// Such as "409 retired".
pub fn refusal(reply: Reply) -> Text { "{reply.status()} {reply.text_at("error")}" }

// The message of a refusal that has status 409.
pub fn conflict_message(reply: Reply) -> Text {
  expect reply.status() == 409
  reply.text_at("message")
}

// The record that a PUT has added, as a list should show it.
pub fn without_added(reply: Reply) -> Text { reply.body.replace(`,"added":true`, "") }

pub fn ids_of(booked: [Reply]) -> Text { json.encode(booked.map(it => it.text_at("id"))) }

// Each conflict in a few words, such as "would_disturb work nest of birds".
pub fn conflicts_in(reply: Reply) -> List<Text> {
  json.parse(reply.body).at("conflicts").items().map(it => {
    words = [it.at("reason").opt_text(), it.at("cause").opt_text()].filter_map(word => word)
    trees = it.at("trees").decode<List<Text>>()
    study = it.at("study").at("name").opt_text().map(name => " of {name}") else ""
    "{(words + trees).join(" ")}{study}"
  })
}

// Each run of starts in this list, such as "03-01T11:00 03-02T04:00".
pub fn starts_in(reply: Reply, list: Str) -> List<Text> {
  json.parse(reply.body).at(list).items().map(it => {
    "{it.at("first_start").text()[5..16]} {it.at("last_start").text()[5..16]}"
  })
}

// Each in a few words, such as "birds 2 fig nest".
pub fn studies_in(reply: Reply) -> List<Text> {
  json.parse(reply.body).at("studies_in_the_way").items().map(it => {
    head: List<Text> = [it.at("name").text(), "{it.at("conflict_count").int()}"]
    (head + it.at("trees").decode<List<Text>>()).join(" ")
  })
}

// Each as its visit's id and a few words, such as "leaves fig nest".
pub fn visits_in(reply: Reply) -> List<(Text, Text)> {
  json.parse(reply.body).at("visits_in_the_way").items().map(it => {
    trees = it.at("trees").decode<List<Text>>()
    (it.at("visit").text(), "{it.at("study").at("name").text()} {trees.join(" ")}")
  })
}
