// A scene can't see all that the page sends, so these tests stand in for the server.
import json
import test_server { TestRequest, TestResponse }
import test_tabs { open_tab, wait }

with test_tabs, Server = Recorder {}

shared type Recorder { requests: List<TestRequest> = [] }

Recorder is Server {
  fn handle(edit self, request: TestRequest) -> TestResponse? {
    @requests.push(request)
    body = try reply_to(request)
    TestResponse { status: 200, body, headers: [("content-type", "application/json")] }
  }
}

// Extraction has a sheet, unless it's with Cleaning.
fn reply_to(request: TestRequest) -> Text? {
  match request.path {
    "/_calls/account/me" => `{"name": "Ann", "is_dentist": false, "is_lead": false}`
    "/_calls/treatments/list" => "[{listed("Cleaning")}, {listed("Extraction")}]"
    "/_calls/practice/letterhead" => `{"name": "", "phone": "", "closing": ""}`
    "/_calls/requests/list" => "[]"
    "/_calls/requests/ask" => "null"
    "/_calls/sheets/make" if request.body.contains("Cleaning") => `{"held": []}`
    "/_calls/sheets/make" => `{"ready": {"treatments": ["Extraction"], "tracks": []}}`
    else => none
  }
}

fn listed(name: Str) -> Text {
  json.fill(
    `{"id": ?, "name": ?, "is_published": true, "instruction_count": 1, "activities": ""}`,
    name,
    name,
  )
}

// Does all that a desk can with a finishing time, and returns each different request that it made.
fn requests_for(date: Str, time: Str) -> List<Text> {
  Server.requests.clear()
  tab = open_tab("/", browser: date)
  tab.click("Extraction")
  tab.type("Date", date)
  tab.type("Time", time)
  expect tab.is_visible("Your aftercare")
  tab.click("Print sheet")
  if date != "2027-03-01" { tab.click("Yes, print") }
  tab.click("Cleaning")
  tab.click("Tell the dentist a patient is waiting")
  wait(30s)

  // A reload would send the address.
  expect tab.address() == "/"
  tab.click("Next patient")
  tab.close()
  Map.of(Server.requests, it => (Text("{it.path} {it.body}"), true)).keys().sorted()
}

// Comparing two visits finds a finishing time however it's encoded.
test "nothing that the desk sends depends on the finishing time" {
  sent = requests_for("2027-03-01", "08:40")
  expect sent.has(`/_calls/requests/ask {"treatment_ids":["Cleaning","Extraction"],"earlier":[]}`)
  expect sent == requests_for("2026-12-31", "23:17")
}

// The same for a patient who had an earlier visit 26 hours before.
fn requests_after(earlier_date: Str, date: Str, hour: Int) -> List<Text> {
  Server.requests.clear()
  tab = open_tab("/", browser: date)
  tab.click("Extraction")
  tab.type("Date", date)
  tab.type("Time", "{hour}:17")
  tab.click("Add an earlier visit")
  tab.click("Cleaning at earlier visit 1")
  tab.type("Date of earlier visit 1", earlier_date)
  tab.type("Time of earlier visit 1", "{hour - 2}:17")
  tab.click("Tell the dentist a patient is waiting")
  wait(30s)
  expect tab.address() == "/"
  tab.close()
  Map.of(Server.requests, it => (Text("{it.path} {it.body}"), true)).keys().sorted()
}

test "of earlier visits, the desk sends the gaps and nothing else about the times" {
  sent = requests_after("2027-02-28", "2027-03-01", 12)
  expect sent.has(
    `/_calls/requests/ask {"treatment_ids":["Extraction"],"earlier":[{"treatment_ids":["Cleaning"],"gap":1560}]}`
  )
  expect sent == requests_after("2026-12-30", "2026-12-31", 23)
}
