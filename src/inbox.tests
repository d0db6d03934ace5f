// How the scenes read a trader's mail about No. 1.
import server/scenarios { Checkpoint, checkpoint, last_as_reply, wait }

pub const needed_mail = "An officer needs something from you."
pub const ready_mail = "Your goods are ready to collect."

// A mail that failed is tried again within ten minutes.
pub const retry_time = 11m

// Returns the first line of each mail that someone gets during `step`, or soon after it.
pub fn mail_to(name: Str, step: fn(), within: Duration = 30s) -> List<Text> {
  since = checkpoint()
  step()
  wait(within)
  mail_since(since, name)
}

pub fn mail_since(since: Checkpoint, name: Str) -> List<Text> {
  since.outgoing_calls("MAIL {name}@example.com").map(sent => {
    body = copy last_as_reply([sent]).body
    expect body.contains("https://app.example/goods/1")
    Text(body.lines()[0])
  })
}
