// Mail that tells a trader when it's their move, since that's when storage can start to cost them.
// It has only a number and a link, so it gives nothing away if the goods were linked by mistake.
import json { Json }
import smtp
import server/backend { Tx }
import server/jobs
import server/mail
import ./access
import ./consignment { Consignment }
import ./mail_settings
import ./mail_settings { Mailer }
import ./state { State, database }

pub table News | headline: Str {
  needed       | "An officer needs something from you"
  ready        | "Your goods are ready to collect"
}

// Older builds didn't save `holds_when_queued`.
data Notice { account: Text, number: Int, news: News, holds_when_queued: Int? = none }

// Mail that's already queued has these names, so they stay.
pub News is Json { ready as "cleared" }

Notice is Json {
  is_saved = true
  holds_when_queued as "holds"
}

// If the goods have been held since a "ready" was queued, a later one says when they're ready
// again.
fn Notice.is_superseded(self, goods: Consignment) -> Bool {
  @news is :ready and @holds_when_queued is some(count) and count < goods.holds.size
}

data Notices {}

Notices is jobs.Queue {
  name = "notices"
  Value = Notice
}

// The mail is saved with the change, so it's only sent if that succeeds.
pub fn tell_trader(edit tx: Tx, number: Int, goods: Consignment, news: News) {
  account = goods.details.account else return
  notice = Notice { account, number, news, holds_when_queued: goods.holds.size }
  Notices {}.add(edit tx, account, notice)
}

pub fn tell_if_ready(edit tx: Tx, number: Int, goods: Consignment) {
  if is_true(:ready, goods) { tell_trader(edit tx, number, goods, :ready) }
}

// A trader whose account the goods have just been put on has missed any earlier mail.
pub fn catch_up(edit tx: Tx, number: Int, goods: Consignment) {
  for news in News.all {
    if is_true(news, goods) { tell_trader(edit tx, number, goods, news) }
  }
}

fn is_true(news: News, goods: Consignment) -> Bool {
  match news {
    :needed => goods.holds.any(hold => hold.whose_move() is some(:trader))
    :ready => goods.stance_of(:first) is :done and goods.stance_of(:second) is :done
  }
}

// A mail can wait for days if the relay is down, so this is asked at each try.
fn is_still_due(db: State, notice: Notice) -> Bool {
  claim if result {
    db.saved(notice.number) is some(saved)
      and saved.exit is none
      and db.consignments.row(notice.number)?.owner == notice.account
      and if notice.news is :ready {
        saved.holds.all(hold => not hold.is_open())
          and saved.stance_of(:first) is :done
          and saved.stance_of(:second) is :done
      } else {
        any hold in saved.holds {
          hold.is_open() and hold.waiting_on is :trader and hold.answer is none
        }
      }
  }

  goods = access.goods_to_mail_about(db, notice.account, notice.number) else return false
  is_true(notice.news, goods) and not notice.is_superseded(goods)
}

// Runs until the server stops. account_mail.stet logs what's wrong with the settings.
pub fn send_all() {
  (mailer, site_url) = (mail_settings.mailer(), mail_settings.site_url()) catch _ { return }
  Notices {}.run_calls(database, :one_peer, job => send(mailer, site_url, job.value))
}

// If this fails, it's called again later.
fn send(mailer: Mailer, site_url: Href, notice: Notice) {
  claim before mail.try_send(_, _) { is_still_due(_, notice) returned true }

  if not is_still_due(database.state(), notice) { return }
  member = database.members().get(notice.account) else return
  if member.disabled { return }
  address = smtp.Address.parse_international(member.name) else return
  link: Href = "{site_url}/goods/{notice.number}"
  message = smtp.Mail {
    sender: smtp.Mailbox { name: "", address: mailer.sender },
    to: [smtp.Mailbox { name: "", address }],
    subject: "No. {notice.number}: {notice.news.headline}",
    text: "{notice.news.headline}.\n\nTo see the details and any storage that's owed, open\n{link}\n",
  }

  with mail.Transport = mailer.relay { jobs.require_sent(mail.try_send("", message)) }
}
