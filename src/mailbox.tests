// Reads the mail that the server has sent in a scene.
import server/scenarios { Checkpoint, OutgoingCall, becomes_true }

// `lines` are those above its closing sentence. There's one for each login, or else a link.
pub data Mail { subject: Text, lines: List<Text>, closing: Text }

fn Mail.new(sent: OutgoingCall) -> Mail {
  var lines = sent.body.lines().filter(line => not line.is_empty()).map(line => Text(line))
  closing = lines.pop() else panic("a mail isn't empty")
  Mail { subject: sent.header("subject"), lines, closing }
}

// All that they've been sent, oldest first.
pub fn mail_to(name: Str, since: Checkpoint) -> List<Mail> {
  since.outgoing_calls("MAIL {name}@example.com").map(sent => Mail(sent))
}

// The lines of all their mail, in one list.
pub fn lines_to(name: Str, since: Checkpoint) -> List<Text> {
  mail_to(name, since).flat_map(mail => mail.lines)
}

pub type Topic = changes | cover

// The lines of each reminder or correction, or else of each mail about cover.
pub fn mail_about(topic: Topic, name: Str, since: Checkpoint) -> List<List<Text>> {
  mail_to(name, since).filter(mail => topic_of(mail.subject) == topic).map(mail => mail.lines)
}

fn topic_of(subject: Str) -> Topic? {
  if subject.ends_with("to change today") or subject.starts_with("Correction") { return :changes }
  if subject.starts_with("Cover is needed") { :cover } else { none }
}

// Waits for a mail to them, and returns the code that ends the newest one's link.
pub fn mailed_code(name: Str, since: Checkpoint) -> Text {
  to = name.lower_ascii()
  expect becomes_true(20s, () => not mail_to(to, since).is_empty())
  newest = mail_to(to, since).last() else panic("one has come")
  Text(newest.lines[0].cut('#').1 else panic("that isn't a link"))
}
