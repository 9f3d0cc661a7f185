// A plain account of choosing a jigsaw, from README.md. It shares no code with the server.
//
// Nobody touches a piece, so a jigsaw of 1 by 1 is finished, and one of 2 by 1 isn't.
import ./client { number }

pub data ModelRoom {
  seated: List<Text> = [],
  players: List<Text> = [],
  seconds_silent: Map<Text, Int> = Map(),
  shelf: List<Text> = ["first 2 1"],
  on_table: Text = "first 2 1",
  round: Int = 1,
  n: Int = 1,
  proposal: ModelProposal? = none,
}

pub data ModelProposal { proposer: Text, jigsaw: Text, agreed: List<Text>, seconds: Int = 0 }

pub fn clusters_in(jigsaw: Str) -> Int { number(jigsaw.words().list()[1]) }

fn ModelRoom.waiting(self) -> List<Text> {
  proposal = @proposal else return []
  if clusters_in(@on_table) == 1 and proposal.seconds >= 20 { return [] }
  @seated.filter(name => @players.has(name) and not proposal.agreed.has(name))
}

fn ModelRoom.close(edit self) { (@proposal, @n) = (none, @n + 1) }

fn ModelRoom.settle(edit self) {
  proposal = @proposal else return
  if proposal.seconds >= 60 or not @seated.has(proposal.proposer) { return @close() }
  if not @waiting().is_empty() { return }
  (@on_table, @round) = (proposal.jigsaw, @round + 1)
  @shelf.push_unique(@on_table)
  @close()
}

pub fn ModelRoom.reply(edit self, name: Str, verb: Str, n: Int, jigsaw: Str) -> Text {
  if not @seated.has(name) { return "refused no_seat" }
  if n != @n or (verb != "propose" and @proposal is none) { return "refused stale" }
  if edit @proposal is some(proposal) {
    if verb == "propose" { return "refused busy" }
    if verb == "agree" { proposal.agreed.push(name) } else { @close() }
  } else {
    if jigsaw == @on_table { return "refused on_table" }
    @proposal = ModelProposal { proposer: name, jigsaw, agreed: [name] }
  }

  @settle()
  ""
}

pub fn ModelRoom.pass_a_second(edit self) {
  for _, edit seconds in @seconds_silent { seconds += 1 }
  @seated = @seated.filter(name => @seconds_silent.get(name) != 10)
  @players = @players.filter(name => @seated.has(name))
  if edit @proposal is some(proposal) {
    proposal.seconds += 1
    proposal.agreed = proposal.agreed.filter(name => @seated.has(name))
  }

  @settle()
}

pub fn ModelRoom.status(self) -> Text {
  var text = "{@round} {@on_table.cut(' ').0} {clusters_in(@on_table)} {@n}"
  if @proposal is some(proposal) { text.add(", proposal {proposal.proposer} {proposal.jigsaw}") }
  for name in @waiting() { text.add(", waiting {name}") }
  text
}
