import calls { Seen }
import json
import server/scenarios { checkpoint, set_peer, wait, wait_for }
import ./account { signed_in }
import ./consignment { Details }
import ./goods
import ./hold { Party }
import ./home
import ./inbox { mail_since, mail_to, needed_mail, ready_mail, retry_time }
import ./main { play }
import ./officer
import ./scenes {
  Cast, Move, answer_hold, clear_goods, correct_goods, hold_of, lift_hold, log_goods, maize,
  new_cast, new_trader, officers, open_shed, pass_hold, place_hold, race, release_goods,
  release_part, seen_maize, unseen_load, withdraw_hold,
}

test "a trader is mailed when it's their move, and not before" with scenarios {
  play(() => {
    (kofi, (kenya, uganda), (_, tias)) = (open_shed(), officers(), new_trader("tia"))
    expect mail_to("tia", () => place_hold(kenya, log_goods(kofi, tias), "Scan", :office)) == []
    expect mail_to("tia", () => pass_hold(kenya, 1, 0, :trader)) == [needed_mail]
    expect mail_to("tia", () => lift_hold(kenya, 1, 0)) == []
    expect mail_to("tia", () => clear_goods(uganda, 1)) == [ready_mail]

    expect mail_to("tia", () => place_hold(uganda, 1, "Duty", :trader)) == [needed_mail]
    place_hold(kenya, 1, "Second scan", :office)
    expect mail_to("tia", () => lift_hold(uganda, 1, 2)) == []
    expect mail_to("tia", () => lift_hold(kenya, 1, 3)) == [ready_mail]
  })
}

test "a withdrawal mails the trader just if both countries are then done" with scenarios {
  play(() => {
    (kofi, (kenya, uganda), (_, tias)) = (open_shed(), officers(), new_trader("tia"))
    clear_goods(uganda, log_goods(kofi, tias))
    place_hold(kenya, 1, "Scan", :office)
    expect mail_to("tia", () => withdraw_hold(kenya, 1, 1)) == []
    expect mail_to("tia", () => clear_goods(kenya, 1)) == [ready_mail]

    place_hold(kenya, 1, "Second scan", :office)
    place_hold(uganda, 1, "Lab test", :office)
    expect mail_to("tia", () => withdraw_hold(kenya, 1, 3)) == []
    expect mail_to("tia", () => withdraw_hold(uganda, 1, 4)) == [ready_mail]
  })
}

test "if the last two holds are lifted at once, the trader gets one mail" with scenarios {
  play(() => {
    (kofi, (kenya, uganda), (_, tias)) = (open_shed(), officers(), new_trader("tia"))
    place_hold(kenya, log_goods(kofi, tias), "Scan", :office)
    place_hold(uganda, 1, "Lab test", :office)
    first = kenya.new_call(Server.officer.lift(Seen.of(hold_of(kenya, 1, 0).version), seen_maize()))
    second =
      uganda.new_call(Server.officer.lift(Seen.of(hold_of(uganda, 1, 1).version), seen_maize()))
    sent = mail_to("tia", () => { expect race(first, second) == (true, true) })
    expect sent == [ready_mail]
  })
}

test "a trader is told when goods are put on her account late" with scenarios {
  play(() => {
    (kofi, (kenya, uganda), (_, tias)) = (open_shed(), officers(), new_trader("tia"))
    (party, is_lifted, expected) = each<(Party, Bool, List<Text>)>(
      (:trader, false, [needed_mail]),
      (:trader, true, [ready_mail]),
      (:office, false, []),
    )

    place_hold(kenya, log_goods(kofi), "Permit", party)
    clear_goods(uganda, 1)
    wait(48h)
    if is_lifted { lift_hold(kenya, 1, 0) }
    expect mail_to("tia", () => { _ = correct_goods(kofi, 1, tias) }) == expected
  })
}

// How far one country may have got with the goods.
const stages: List<List<Move>> = [
  [],
  [:clear],
  [:examine],
  [:ask],
  [:ask, :answer],
  [:ask, :answer, :hand_to_trader],
  [:ask, :lift],
  [:ask, :withdraw],
]

test "wherever goods stand, their new trader gets one mail just if it's her move" with scenarios {
  set_time_limit(2m)
  play(() => {
    (cast, (_, tias)) = (new_cast(), new_trader("tia"))
    Cast { kofi, umas, .. } = cast
    (first, second) = (each(stages), each(stages))
    sheet = Server.goods.sheet(log_goods(kofi, umas))
    cast.make_moves(:first, first)
    cast.make_moves(:second, second)
    holds = copy kofi.send(sheet).standing.holds

    var news = List<Text>()
    last_moves = [first.last(), second.last()]
    if last_moves.any(move => move is some(:ask | :hand_to_trader)) { news = [needed_mail] }
    if last_moves.all(move => move is some(:lift | :clear)) { news = [ready_mail] }

    // From Uma's account to Tia's, a slip that's put right, off her account, and on again.
    for (details, is_put_on) in [
      (tias, true),
      (Details { ..tias, phone: "0700" }, false),
      (maize, false),
      (tias, true),
    ] {
      sent = mail_to("tia", () => { _ = correct_goods(kofi, 1, details) })
      expect sent == if is_put_on { news } else { [] }
      expect kofi.send(sheet).standing.holds == holds
    }
  })
}

// ## While the relay is down

test "a trader isn't told late that held goods are ready, and is told once when they are"
    with scenarios {
  play(() => {
    cast = unseen_load(spaces: 4)

    // If Kenya lifts the hold at once, the first mail is true again before it's next tried.
    is_lifted_at_once = each(false, true)
    sent = mail_to("uma", () => {
      since = checkpoint()
      set_peer("smtp", :down)
      clear_goods(cast.kenya, 1)
      clear_goods(cast.uganda, 1)
      wait(40s)
      place_hold(cast.kenya, 1, "Permit", :trader)
      set_peer("smtp", :ok)
      wait_for(10m, () => mail_since(since, "uma").has(needed_mail))
      if is_lifted_at_once { lift_hold(cast.kenya, 1, 2) }
    }, within: retry_time)

    if is_lifted_at_once {
      expect sent == [needed_mail, ready_mail]
    } else {
      expect sent == [needed_mail]
      expect mail_to("uma", () => lift_hold(cast.kenya, 1, 2), within: retry_time) == [ready_mail]
    }
  })
}

test "a trader isn't told late of a hold that's lifted, or of goods that have left" with scenarios {
  play(() => {
    (cast, spaces_gone) = (unseen_load(spaces: 4), each(0, 3, 4))
    sent = mail_to("uma", () => {
      set_peer("smtp", :down)
      clear_goods(cast.uganda, 1)
      place_hold(cast.kenya, 1, "Permit", :trader)
      wait(1m)
      lift_hold(cast.kenya, 1, 1)
      if spaces_gone > 0 { release_part(cast.kofi, 1, spaces_gone) }
      set_peer("smtp", :ok)
    }, within: retry_time)

    expect sent == if spaces_gone == 4 { [] } else { [ready_mail] }
  })
}

test "goods that are ready twice during an outage get one mail" with scenarios {
  play(() => {
    cast = unseen_load(spaces: 4)
    sent = mail_to("uma", () => {
      set_peer("smtp", :down)
      clear_goods(cast.kenya, 1)
      clear_goods(cast.uganda, 1)
      wait(40s)
      place_hold(cast.kenya, 1, "Scan", :office)
      withdraw_hold(cast.kenya, 1, 2)
      set_peer("smtp", :ok)
    }, within: retry_time)

    expect sent == [ready_mail]
  })
}

type Step = clear | ask | answer | take_over | lift | withdraw | change_account | release

// Kenya acts on its latest hold. Returns false if the step is refused.
fn try_step(cast: Cast, step: Step, tias: Details) -> Bool {
  sheet = cast.kofi.send(Server.goods.sheet(1))
  latest = sheet.standing.holds.size - 1
  if step is :release and sheet.checkout is none { return false }
  {
    match step {
      :clear => clear_goods(cast.kenya, 1)
      :ask => place_hold(cast.kenya, 1, "Permit", :trader)
      :answer => answer_hold(signed_in(sheet.details.trader_name), 1, latest)
      :take_over => pass_hold(cast.kenya, 1, latest, :office)
      :lift => lift_hold(cast.kenya, 1, latest)
      :withdraw => withdraw_hold(cast.kenya, 1, latest)
      :change_account => { _ = correct_goods(cast.kofi, 1, tias) }
      :release => release_goods(cast.kofi, 1)
    }
  } catch _ {
    return false
  }

  true
}

// What that trader's own screen says.
fn news_for(name: Str) -> List<Text> {
  :own_goods(all) = signed_in(name).send(Server.home.mine()) else panic("she's a trader")
  goods = all.first() else return []
  if goods.holds.any(hold => hold.state is :with_trader) { return [needed_mail] }
  if goods.status is :ready and goods.unseen_by.is_empty() { [ready_mail] } else { [] }
}

test "whatever happens during an outage, a trader is then mailed just what's true" with scenarios {
  set_time_limit(2m)
  play(() => {
    (cast, (_, tias)) = (unseen_load(spaces: 4), new_trader("tia"))
    clear_goods(cast.uganda, 1)
    set_peer("smtp", :down)
    expect try_step(cast, each(Step.clear, :ask), tias)
    for _ in 0..3 {
      wait(20s)
      if not try_step(cast, each(Step.all), tias) { break }
    }

    since = checkpoint()
    set_peer("smtp", :ok)
    wait(retry_time)
    for name in ["uma", "tia"] {
      sent = mail_since(since, name)
      expect Set.of(sent).keys() == news_for(name) and sent.count(mail => mail == ready_mail) <= 1
    }
  })
}

// ## As it's saved

test "mail that's queued keeps the form that earlier builds saved it in" {
  (saved, news, holds_when_queued) = each<(Str, News, Int?)>(
    (`{"account":"a1","number":7,"news":"cleared","holds":2}`, :ready, 2),
    (`{"account":"a1","number":7,"news":"needed","holds":1}`, :needed, 1),
    (`{"account":"a1","number":7,"news":"cleared"}`, :ready, none),
  )

  notice = Notice { account: "a1", number: 7, news, holds_when_queued }
  expect json.decode<Notice>(saved) == notice and json.encode(notice) == saved
}
