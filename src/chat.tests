// How the tests type lines into a session, and read its replies.
import unicode
import ./aunties { Auntie }
import ./page { Page }
import ./paint { Width }
import ./session { Session }

// A session, and its reply to the latest line.
pub data Chat { session: Session, page: Page }

// The opening answers for a vote between four, with ten points to come.
pub const small_vote: List<Text> = ["Vote", "Ana, Ben, Cy, Dee", "10"]

// Opens a session, and types these lines.
pub fn Chat.new(lines: [Text], width: Width = 80) -> Chat {
  var page = Page(width)
  session = Session.open(false, edit page)
  var chat = Chat { session, page }
  for line in lines { _ = chat.reply_to(line) }
  chat
}

// Types one more line, and returns what's said.
pub fn Chat.reply_to(edit self, line: Str) -> Text {
  @page = Page(@page.width)
  @session.hear(line, edit @page)
  @said()
}

pub fn Chat.rows(self) -> List<Text> { @page.lines.map(line => line.text()) }

// Returns the latest reply as one run of words.
pub fn Chat.said(self) -> Text { unicode.words(@rows().join(" ")).join(" ") }

// Returns the words beside the washes of `name` in a raw chart: the points, and then the places.
pub fn Chat.peek_at(edit self, name: Str) -> List<Text> {
  _ = @reply_to("peek")
  @page.lines
    .filter(line => line.runs.first()?.text == name)
    .map(line => Text(line.runs[line.runs.size - 1].text.trim()))
}

pub fn Chat.expect_refused(edit self, line: Str, why: Str) {
  before = copy @session
  said = @reply_to(line)
  expect said.contains(why) and said.contains("Nothing on that line was counted.")
  expect @session == before
}

// Returns the aunties who say when.
pub fn nodding(said: Str) -> List<Auntie> {
  Auntie.all.filter(auntie => said.contains("{auntie.title}: When!"))
}
