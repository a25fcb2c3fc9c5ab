// Puts each question with its topic, and with the passage that it's about.
import ./choice_lines
import ./drafts
import ./lines { Line, Numbered }
import ./passage { Passage, Scope }
import ./prose
import ./sections { Section }
import ./words

pub data Entry {
  prefix: Numbered,
  lines: List<Line>,
  depends_on: Int? = none,  // The number of the question whose stem has this one's passage.
}

// A passage and its questions, or else one question by itself.
pub data Cluster {
  topic: Text,
  passage: Passage? = none,
  passage_lines: List<Line> = [],
  entries: List<Entry> = [],
}

pub data Doubt { line: Int, message: Text }

pub data Clustered {
  clusters: List<Cluster> = [],
  unused: List<List<Line>> = [],  // This is loose text that no question is about.
  doubts: List<Doubt> = [],
}

// A passage that may take more questions.
data Open { cluster: Cluster, scope: Scope }

// The questions that a stem names, from its own number on. A run is apart from any open passage,
// which may begin or end in the middle of it.
data Run { first: Int, last: Int }

data Gatherer { done: Clustered = Clustered {}, topic: Text, open: Open? = none, run: Run? = none }

// `first_topic` is for the questions above any heading.
pub fn gather(sections: [Section], first_topic: Str) -> Clustered {
  var gatherer = Gatherer { topic: first_topic }
  for at, section in sections {
    match section.role {
      :topic(name) => {
        if gatherer.open is some(open) and not open.expects_more() { gatherer.close() }
        gatherer.topic = name
      }
      :passage_end => gatherer.close(is_marked: true)
      :loose_text =>
        gatherer.add_text(section.lines, if at == 0 { title_size(section.lines) } else { 0 })
      :question(prefix) => gatherer.add_question(Entry { prefix, lines: section.lines })
    }
  }

  gatherer.close()
  gatherer.done
}

fn Open.expects_more(self) -> Bool {
  match @scope {
    :numbers(_, last) =>
      not (@cluster.entries.last() is some(entry) and entry.prefix.number >= last)
    :next(count) => @cluster.entries.size < count
    :unstated => @cluster.entries.is_empty()
  }
}

fn Open.takes(self, number: Int) -> Bool {
  match @scope {
    :numbers(_, last) => number <= last
      and not (@cluster.entries.last() is some(entry) and entry.prefix.number > number)
    :next(_) => @expects_more()
    :unstated => true
  }
}

fn Gatherer.doubt(edit self, lines: [Line], message: Str) {
  @done.doubts.push(Doubt { line: lines[0].number, message })
}

fn Gatherer.add_question(edit self, take entry: Entry) {
  @follow_run(edit entry)

  number = entry.prefix.number
  if @open is some(Open { cluster, scope: :numbers(first, last) })
      and cluster.entries.is_empty()
      and number != first {
    // The questions were probably renumbered, and the passage forgotten.
    @doubt(
      cluster.passage_lines,
      "this passage names question {first} first, but {number} follows it",
    )
    if edit @open is some(open) { open.scope = :next(last - first + 1) }
  }

  if @open is some(open) and not open.takes(number) { @close() }

  if edit @open is some(open) {
    if open.cluster.entries.is_empty() { open.cluster.topic = @topic }
    open.cluster.entries.push(entry)
  } else {
    @done.clusters.push(Cluster { topic: @topic, entries: [entry] })
  }
}

fn Gatherer.follow_run(edit self, edit entry: Entry) {
  number = entry.prefix.number
  if @run is some(run) and not (run.first < number <= run.last) { @run = none }
  entry.depends_on = @run?.first

  last = drafts.end_of_own_run(entry.prefix, entry.lines) else return
  if not (@run is some(run) and run.last >= last) { @run = Run { first: number, last } }
}

// The first `title_size` lines are left out.
fn Gatherer.add_text(edit self, all_lines: [Line], title_size: Int) {
  if title_size > 0 { @done.unused.push(copy all_lines[..title_size]) }
  lines = all_lines[title_size..]
  if lines.is_empty() { return }

  text = prose.unwrapped(lines)
  phrase = passage.find_phrase(text)
  is_announced = phrase is not none or passage.has_label(lines[0].text)
  is_lost_question = not is_announced and lines.any(line => choice_lines.marks_answer(line))
  if is_lost_question or not (passage.has_label(lines[0].text) or has_content(text)) {
    @done.unused.push(copy lines)
  } else if phrase is none and edit @open is some(open) and open.expects_more() {
    open.add_text(lines, text)
    @doubt(lines, "this text is added to the passage above it")
  } else {
    @close()
    found = @passage_in(lines, text)
    @open = Open {
      cluster: Cluster { topic: @topic, passage: found, passage_lines: lines },
      scope: phrase?.scope else :unstated,
    }
  }
}

fn Open.add_text(edit self, lines: [Line], text: Str) {
  @cluster.passage_lines.extend(lines)
  if edit @cluster.passage is some(shared_text) { shared_text.after += "\n\n{text}" }
}

fn Gatherer.passage_in(edit self, lines: [Line], text: Str) -> Passage {
  phrases = passage.phrases(text)
  phrase = phrases.first() else return Passage.introduced(without_label(text))

  if points_back(text)
      and @done.clusters.last_where(cluster => cluster.passage is not none)?.passage
        is some(earlier) {
    @doubt(lines, "this is taken to mean the passage before it")
    return earlier
  }

  if phrases.get(1)?.scope is some(:numbers(_, _)) {
    @doubt(
      lines,
      "this passage gives question numbers twice, and only the first are kept up to date",
    )
  }

  Passage.around(text, phrase)
}

// A label such as "Experiment 2:" stays, since the questions may mention it.
fn without_label(text: Str) -> Str {
  (label, some(rest)) = text.cut(':') else return text
  if not label.equals_no_case_ascii("passage") or rest.is_blank() { return text }
  rest.trim_start_chars(" ").trim_start_chars("\n")
}

fn Gatherer.close(edit self, is_marked: Bool = false) {
  open = @open.take() else return
  cluster = open.cluster
  last = cluster.entries.last() else {
    @done.unused.push(cluster.passage_lines)
    return
  }

  if open.expects_more() or open.scope is :unstated and not is_marked {
    @doubt(
      cluster.passage_lines,
      "it isn't clear where this passage ends, so its last question is taken to be {last.prefix.number}",
    )
  }

  @done.clusters.push(cluster)
}

// Whether it's only something like "Use the same experiment for questions 9-10".
fn points_back(text: Str) -> Bool {
  found = words.split(text)
  found.any(word => word.is_among("above same previous preceding"))
    and found.all(word => word.is_among(pointing_words) or word.text.to_u64() is not none)
}

const pointing_words =
  "above same previous preceding use refer refers base your also again the for "
    + "to on and through answer answers question questions next two three four experiment passage data "
    + "table diagram graph figure information"

const instructions: List<Text> = [
  "best answer", "best completes", "correct answer", "answer sheet", "___",
]

// Whether it says more than a title, a line for the student's name and directions do.
fn has_content(text: Str) -> Bool {
  text.lines().any(line => {
    lower = line.lower_ascii()
    size = words.split(line).size
    is_instruction = size <= 25 and instructions.any(phrase => lower.contains(phrase))
      or lower.starts_with("answer the following question") and size == 4
    not is_instruction
      and (prose.ends_sentence(line)
        or prose.has_columns(line)
        or size > 12
        or passage.is_announced_by(line)
        or passage.hashed_phrase(line) is not none)
  })
}

// The number of lines at the top of a file that are only its title, which a passage may follow.
fn title_size(lines: [Line]) -> Int {
  var size = 0
  for at, line in lines {
    if line.kind is not :blank { continue }
    if has_content(prose.unwrapped(lines[size..at])) { break }
    size = at + 1
  }

  if has_content(prose.unwrapped(lines[size..])) { size } else { 0 }
}
