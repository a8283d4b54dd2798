// A press is stopped if its report has changed since it was read.
import test_tabs { BrowserTab, css }
import server/scenarios { becomes_true, wait }
import ./games
import ./helpers { colleague, game_against, organizer, utc }
import ./main { play }

with scenarios, test_tabs

// ## A change that the page has drawn

test "nobody confirms a correction that has just taken the place of what they read" {
  play(() => {
    (ann, bo, olga) = (colleague("Ann"), colleague("Bo"), organizer("Olga"))
    id = ann.reports(game_against(bo, "L"))
    (tab, confirm) = if each(true, false) {
      (bo.client.open_tab("/"), "Confirm: Ann beat you")
    } else {
      (olga.client.open_tab("/desk"), "Confirm: Ann beat Bo")
    }

    _ = ann.corrects(id, game_against(bo, "W"))
    wait(3s)
    tab.click(confirm)
    expect ann.rating() == 1000
    tab.click(confirm)
    expect ann.rating() == 1016
  })
}

test "nobody confirms a rejected report's correction unread, though it moves to another list" {
  play(() => {
    (ann, bo, olga) = (colleague("Ann"), colleague("Bo"), organizer("Olga"))
    id = ann.reports(game_against(bo, "L 7-11"))
    bo.decides(id, :reject)
    (tab, confirm) = if each(true, false) {
      (bo.client.open_tab("/"), "Confirm: Ann beat you 11–7")
    } else {
      (olga.client.open_tab("/desk"), "Confirm: Ann beat Bo 11–7")
    }

    _ = ann.corrects(id, game_against(bo, "W 11-7"))
    wait(3s)
    if each(false, true) { tab.double_click(confirm) } else { tab.click(confirm) }
    expect (ann.rating(), bo.rating()) == (1000, 1000)
    expect tab.has_text(css("#notices"), "this has changed since you opened it")
    tab.click(confirm)
    expect ann.rating() == 1016
  })
}

test "a dialog follows a correction and keeps its reason, but its first press is stopped" {
  play(() => {
    (ann, bo) = (colleague("Ann"), colleague("Bo"))
    id = ann.reports(game_against(bo, "W 11-7", utc("03-01 08:00")))
    tab = bo.client.open_tab("/")
    tab.click("Reject: Ann beat you 11–7")
    tab.type("Reason", "I won that")
    corrected = ann.corrects(id, game_against(bo, "W 11-9", utc("03-01 08:30")))
    wait(3s)

    tab.click("Reject")
    expect bo.sees(corrected).status is :waiting
    expect tab.texts(css("dialog hgroup > *"))
      == ["Reject “Ann beat you 11–9”?", "Played Mar 1, 2027, 8:30 AM."]
    expect tab.value("Reason") == "I won that"
    expect tab.has_text(css("dialog"), "this has changed since you opened it")

    tab.click("Reject")
    expect bo.client.send(Server.games.one(corrected)).decisions.map(it => (it.status, it.reason))
      == [(:rejected, "I won that")]
  })
}

test "a rejection that has just come stops an organizer's Confirm, but not the Overturn that it brought" {
  play(() => {
    (ann, bo, olga) = (colleague("Ann"), colleague("Bo"), organizer("Olga"))
    id = ann.reports_win(bo)
    tab = olga.client.open_tab(if each(true, false) { "/desk" } else { "/games/{id}" })
    bo.decides(id, :reject)
    wait(3s)
    if each(true, false) {
      tab.click("Confirm: Ann beat Bo")
      expect olga.sees(id).status is :rejected
      tab.click("Confirm: Ann beat Bo")
      expect olga.sees(id).status is :confirmed
    } else {
      tab.click("Overturn: Ann beat Bo")
      tab.type("Reason", "I was watching")
      tab.click("Overturn")
      expect olga.sees(id).status is :overturned
    }
  })
}

test "nobody is stopped by their own decision, unless a correction came with its answer" {
  play(() => {
    (ann, bo) = (colleague("Ann"), colleague("Bo"))
    id = ann.reports_win(bo)
    tab = bo.client.open_tab("/")
    tab.click("Reject: Ann beat you")
    tab.type("Reason", "It was 11–9")
    tab.set_network(:late_reply(2s))
    tab.click("Reject")
    is_corrected = each(false, true)
    if is_corrected { _ = ann.corrects(id, game_against(bo, "W 11-2")) }
    wait(5s)
    tab.click(css("main button", text: "Confirm"))
    expect ann.rating() == if is_corrected { 1000 } else { 1016 }
  })
}

// What can happen while a report is in a list on someone's screen.
type Meanwhile = correction | rejection | long_wait | decision_on_another

fn press(tab: BrowserTab, id: Str, label: Str) {
  if tab.count(css("dialog")) == 0 {
    tab.click(css("li:has(a[href='/games/{id}']) button", text: label))
  }

  if tab.count(css("dialog textarea")) > 0 { tab.type("Reason", "I was watching") }
  if tab.count(css("dialog")) > 0 { tab.click(css("dialog button", text: label)) }
}

test "whatever else happens, the first press after a correction decides nothing, and the next does" (
  is_organizer: Bool,
  starts_rejected: Bool,
  earlier: Meanwhile,
  later: [Meanwhile; 2],
  button: u8,
) {
  set_time_limit(2m)
  play(() => {
    (ann, bo, olga) = (colleague("Ann"), colleague("Bo"), organizer("Olga"))
    var id = ann.reports(game_against(bo, "W 11-0"))
    if starts_rejected { bo.decides(id, :reject) }
    others = List.filled_by(4, day => ann.reports_win(bo, utc("02-2{day} 12:00")))
    (reader, address) = if is_organizer { (olga, "/desk") } else { (bo, "/") }
    tab = reader.client.open_tab(address)

    for i, event in [earlier, :correction, later[0], later[1]] {
      match event {
        :correction => id = ann.corrects(id, game_against(bo, "W 11-{i + 1}"))
        :rejection => if bo.sees(id).status is :waiting { bo.decides(id, :reject) }
        :long_wait => wait(11m)
        :decision_on_another => press(tab, others[i], "Confirm")
      }

      wait(3s)
    }

    status = bo.sees(id).status
    offered = tab.texts(css("li:has(a[href='/games/{id}']) button"))
    label = offered[Int(button) % offered.size]
    press(tab, id, label)
    expect bo.sees(id).status == status
    press(tab, id, label)
    expect bo.sees(id).status != status
  })
}

// ## A change that the page hasn't heard of

test "someone who confirms a report as it's corrected is told so" {
  play(() => {
    (ann, bo) = (colleague("Ann"), colleague("Bo"))
    id = ann.reports(game_against(bo, "L"))
    tab = bo.client.open_tab("/")
    tab.set_network(:late_request(2s))
    tab.click("Confirm: You beat Ann")
    corrected = ann.corrects(id, game_against(bo, "W"))
    expect becomes_true(5s, () => tab.is_visible("This report has been replaced by a correction."))
    expect bo.open_ids() == [corrected] and bo.rating() == 1000
  })
}

test "someone who confirms a report that was just withdrawn is told so" {
  play(() => {
    (ann, bo) = (colleague("Ann"), colleague("Bo"))
    id = ann.reports_win(bo)
    (anns, bos) = (ann.client.open_tab("/"), bo.client.open_tab("/"))
    bos.set_network(:late_request(2s))
    bos.click("Confirm: Ann beat you")
    anns.click("Withdraw: You beat Bo")
    anns.click("Withdraw")
    expect becomes_true(5s, () => bos.is_visible("This report has been withdrawn."))
    expect bo.sees(id).status is :withdrawn
  })
}
