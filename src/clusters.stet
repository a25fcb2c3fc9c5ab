// Puts each question with its topic, and with the passage that it's about.
import ./drafts
import ./lines { Line, Numbered }
import ./passage { Passage, Scope }
import ./pointing
import ./prose
import ./sections { Section }
import ./stars
import ./words

pub data Entry {
  prefix: Numbered,
  lines: List<Line>,
  depends_on: Int? = none,  // The number of the question whose stem has this one's passage.
}

// A passage and its questions, or else one question by itself.
pub data Cluster {
  topic: Text,
  passage: Passage? = none,
  passage_lines: List<Line> = [],
  lacks_passage: Bool = false,  // Its passage only points back to one that can't be printed.
  entries: List<Entry> = [],
}

// Whether its passage would give away an answer, as if a question there had lost its number.
pub fn Cluster.shows_answer(self) -> Bool { stars.shows_answer(@passage_lines) }

// The passage as its questions are read with it, which is empty if there's none.
pub fn Cluster.context(self) -> Text { @passage?.for_questions(1, 2) else "" }

pub data Doubt { line: Int, message: Text }

pub data Clustered {
  clusters: List<Cluster> = [],
  unused: List<List<Line>> = [],  // This is loose text that no question is about.
  doubts: List<Doubt> = [],
}

// A passage that may take more questions.
data Open { cluster: Cluster, scope: Scope }

// A stem, and the questions after it that it names. A run is apart from any open passage, which may
// begin or end in the middle of it.
data Run { first: Int, last: Int }

data Gatherer {
  done: Clustered = Clustered {},
  topic: Text,
  open: Open? = none,
  run: Run? = none,
  latest: Passage? = none,  // What "the same experiment" would mean, if that can be printed.
}

// `first_topic` is for the questions above any heading.
pub fn gather(sections: [Section], first_topic: Str) -> Clustered {
  var gatherer = Gatherer { topic: first_topic }
  for at, section in sections {
    match section.role {
      :topic(name) => {
        if gatherer.open is some(open) and not open.expects_more() { gatherer.close() }
        gatherer.topic = name
      }
      :passage_end => gatherer.close(is_marked: true)
      :loose_text =>
        gatherer.add_text(section.lines, if at == 0 { title_size(section.lines) } else { 0 })
      :question(prefix) => gatherer.add_question(Entry { prefix, lines: section.lines })
    }
  }

  gatherer.close()
  gatherer.done
}

fn Open.expects_more(self) -> Bool {
  match @scope {
    :numbers(_, last) =>
      not (@cluster.entries.last() is some(entry) and entry.prefix.number >= last)
    :next(count) => @cluster.entries.size < count
    :unstated => @cluster.entries.is_empty()
  }
}

fn Open.takes(self, number: Int) -> Bool {
  match @scope {
    :numbers(_, last) => number <= last
      and not (@cluster.entries.last() is some(entry) and entry.prefix.number > number)
    :next(_) => @expects_more()
    :unstated => true
  }
}

fn Gatherer.doubt(edit self, lines: [Line], message: Str) {
  @done.doubts.push(Doubt { line: lines[0].number, message })
}

fn Gatherer.add_question(edit self, take entry: Entry) {
  @follow_run(edit entry)

  number = entry.prefix.number
  if @open is some(Open { cluster, scope: :numbers(first, last) })
      and cluster.entries.is_empty()
      and number != first {
    // The questions were probably renumbered, and the passage forgotten.
    @doubt(
      cluster.passage_lines,
      "this passage names question {first} first, but {number} follows it",
    )
    if edit @open is some(open) { open.scope = :next(last - first + 1) }
  }

  if @open is some(open) and not open.takes(number) { @close() }
  if @run is some(run) and run.first == number and @open is none { @latest = none }

  if edit @open is some(open) {
    if open.cluster.entries.is_empty() { open.cluster.topic = @topic }
    open.cluster.entries.push(entry)
  } else {
    @done.clusters.push(Cluster { topic: @topic, entries: [entry] })
  }
}

fn Gatherer.follow_run(edit self, edit entry: Entry) {
  number = entry.prefix.number
  if @run is some(run) and not (run.first < number <= run.last) { @run = none }
  entry.depends_on = @run?.first

  last = drafts.end_of_own_run(entry.prefix, entry.lines) else return
  if not (@run is some(run) and run.last >= last) { @run = Run { first: number, last } }
}

// The first `title_size` lines are left out.
fn Gatherer.add_text(edit self, all_lines: [Line], title_size: Int) {
  if title_size > 0 { @done.unused.push(copy all_lines[..title_size]) }
  lines = all_lines[title_size..]
  if lines.is_empty() { return }

  text = prose.unwrapped(lines)
  phrase = passage.find_phrase(text)
  is_announced = phrase is not none or passage.has_label(lines[0].text)
  is_lost_question = not is_announced and stars.shows_answer(lines)
  if is_lost_question or not (passage.has_label(lines[0].text) or has_content(text)) {
    @done.unused.push(copy lines)
  } else if phrase is none and edit @open is some(open) and open.expects_more() {
    open.add_text(lines, text)
    @doubt(lines, "this text is added to the passage above it")
  } else {
    @close()
    cluster = @cluster_for(lines, text)
    @open = Open { cluster, scope: phrase?.scope else :unstated }
  }
}

fn Open.add_text(edit self, lines: [Line], text: Str) {
  @cluster.passage_lines.extend(lines)
  if edit @cluster.passage is some(shared_text) { shared_text.after += "\n\n{text}" }
  if @cluster.passage is some(whole) and pointing.only_points_back(whole) {
    @cluster.lacks_passage = true
  }
}

fn Gatherer.cluster_for(edit self, lines: [Line], text: Str) -> Cluster {
  phrases = passage.phrases(text)
  own = if phrases.first() is some(phrase) {
    Passage.around(text, phrase)
  } else {
    Passage.introduced(without_label(text))
  }

  cluster = Cluster { topic: @topic, passage: own, passage_lines: lines }
  if pointing.only_points_back(own) {
    earlier = copy @latest else return Cluster { ..cluster, lacks_passage: true }
    @doubt(lines, "this is taken to mean the passage before it")
    return Cluster { ..cluster, passage: earlier }
  }

  if lines[0].kind is :note(_) {
    @doubt(lines, "this note is read as a passage, and is printed on the tests")
  }

  if pointing.begins_by_pointing_back(text) {
    @doubt(lines, "this seems to build on an earlier passage, but is printed without it")
  }

  if phrases.get(1)?.scope is some(:numbers(_, _)) {
    @doubt(
      lines,
      "this passage gives question numbers twice, and only the first are kept up to date",
    )
  } else if own.has_more_numbers() {
    @doubt(
      lines,
      "only some of this passage's question numbers could be read, so give them as one range",
    )
  }

  cluster
}

// A label such as "Experiment 2:" stays, since the questions may mention it.
fn without_label(text: Str) -> Str {
  (label, some(rest)) = text.cut(':') else return text
  if not label.equals_no_case_ascii("passage") or rest.is_blank() { return text }
  rest.trim_start_chars(" ").trim_start_chars("\n")
}

fn Gatherer.close(edit self, is_marked: Bool = false) {
  open = @open.take() else return
  cluster = open.cluster
  is_printable = not (cluster.entries.is_empty() or cluster.lacks_passage or cluster.shows_answer())
  @latest = if is_printable { cluster.passage } else { none }

  last = cluster.entries.last() else {
    @done.unused.push(cluster.passage_lines)
    return
  }

  if cluster.passage is some(text) and pointing.is_bare_heading(text) {
    @doubt(cluster.passage_lines, "this passage is only a heading, so a picture may be missing")
  }

  if open.expects_more() or open.scope is :unstated and not is_marked {
    @doubt(
      cluster.passage_lines,
      "it isn't clear where this passage ends, so its last question is taken to be {last.prefix.number}",
    )
  }

  @done.clusters.push(cluster)
}

const instructions: List<Text> = [
  "best answer", "best completes", "correct answer", "answer sheet", "___",
]

// Whether it says more than a title, a line for the student's name and directions do.
fn has_content(text: Str) -> Bool {
  text.lines().any(line => {
    lower = line.lower_ascii()
    size = words.split(line).size
    is_instruction = size <= 25 and instructions.any(phrase => lower.contains(phrase))
      or lower.starts_with("answer the following question") and size == 4
    not is_instruction
      and (prose.ends_sentence(line)
        or prose.has_columns(line)
        or size > 12
        or passage.is_announced_by(line)
        or passage.hashed_phrase(line) is not none)
  })
}

// The number of lines at the top of a file that are only its title, which a passage may follow.
fn title_size(lines: [Line]) -> Int {
  var size = 0
  for at, line in lines {
    if line.kind is not :blank { continue }
    if has_content(prose.unwrapped(lines[size..at])) { break }
    size = at + 1
  }

  if has_content(prose.unwrapped(lines[size..])) { size } else { 0 }
}
