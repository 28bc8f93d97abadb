// Says why a call should be refused, going by README.md, NOTES.md and the request so far. A call
// may have several faults, and the package can report any of them. One that has none has to be
// accepted.
import graph_query { Problem, Type }
import ./model { Part, Request, Rule, Subject, Total }

pub type Fault =
  | invalid_name
  | duplicate_name
  | unknown_label
  | unknown_link
  | backward_link
  | unknown_property
  | not_a_node
  | type_mismatch
  | cannot_total
  | not_a_property
  | unordered_list
  | ambiguous_filter
  | from_later_part
  | filter_on_empty_part
  | from_earlier_stage
  | needs_optional_part
  | optional_answer
  | inside_side_part
  | not_a_side_part
  | closed_side_part
  | empty_side_part
  | unanswered_side_part
  | cut_without_sort
  | not_carried
  | no_grouping
  | empty_grouping
  | unknown_column
  | no_columns

pub table fault_of(problem: Problem) -> Fault? {
  :invalid_name(_)        => :invalid_name
  :duplicate_name(_)      => :duplicate_name
  :unknown_label(_)       => :unknown_label
  :unknown_link(_)        => :unknown_link
  :backward_link(_)       => :backward_link
  :unknown_property(_)    => :unknown_property
  :not_a_node(_)          => :not_a_node
  :type_mismatch(_)       => :type_mismatch
  :cannot_total(_, _)     => :cannot_total
  :not_a_property(_)      => :not_a_property
  :unordered_list(_)      => :unordered_list
  :ambiguous_filter       => :ambiguous_filter
  :from_later_part(_)     => :from_later_part
  :filter_on_empty_part   => :filter_on_empty_part
  :from_earlier_stage     => :from_earlier_stage
  :needs_optional_part(_) => :needs_optional_part
  :optional_answer(_)     => :optional_answer
  :inside_side_part(_)    => :inside_side_part
  :not_a_side_part        => :not_a_side_part
  :closed_side_part       => :closed_side_part
  :empty_side_part        => :empty_side_part
  :unanswered_side_part   => :unanswered_side_part
  :cut_without_sort       => :cut_without_sort
  :not_carried(_)         => :not_carried
  :no_grouping            => :no_grouping
  :empty_grouping         => :empty_grouping
  :unknown_column(_)      => :unknown_column
  :no_columns             => :no_columns
  else                    => none
}

// An optional part or a side part that a call names.
pub data Place { stage: Int, part: Int }

fn when(is_so: Bool, fault: Fault) -> List<Fault> {
  if is_so { [fault] } else { [] }
}

pub fn of_node(request: Request, name: Str, label: Str, place: Place?) -> List<Fault> {
  of_variable_name(request, name)
    + when(not request.labels.has(label), :unknown_label)
    + of_place(request, [], place)
}

pub fn of_link(
  request: Request,
  from: Int,
  kind: Str,
  to: Int,
  place: Place?,
  name: Text?,
) -> List<Fault> {
  var faults = of_place(request, [from, to], place)
    + of_part_terms(request, [Subject { id: from }, Subject { id: to }])
  if name is some(given) { faults += of_variable_name(request, given) }
  (:node(tail), :node(head)) = (request.variables[from].kind, request.variables[to].kind)
    else return faults + [Fault.not_a_node]

  if request.signatures.has((tail, kind, head)) { return faults }
  faults.push(
    if request.signatures.has((head, kind, tail)) { :backward_link } else { :unknown_link }
  )
  faults
}

pub fn of_filter(request: Request, rule: Rule, place: Place?) -> List<Fault> {
  homes = rule.comparisons().map(each => request.home(each.subjects().map(subject => subject.id)))
  of_part_terms(request, rule.subjects())
    + rule.comparisons().flat_map(each => of_comparison(request, each))
    + when(place is none and homes.min() != homes.max(), :ambiguous_filter)
    + of_place(request, rule.subjects().map(subject => subject.id), place)
}

fn of_comparison(request: Request, comparison: Rule) -> List<Fault> {
  match comparison {
    :below(subject, _) => when(not is_number(request.type_of(subject)), :type_mismatch)
    :same(a, b) => when(not are_alike(request.type_of(a), request.type_of(b)), :type_mismatch)
      + of_compared(request, [a, b])
    :equals(subject, _) => when(request.type_of(subject) != :boolean, :type_mismatch)
    :missing(subject) =>
      when(not subject.is_x and not request.variables[subject.id].may_be_missing(), :not_a_property)
    else => panic("that isn't a comparison")
  }
}

fn is_number(kind: Type) -> Bool { kind == :integer or kind == :float }

fn are_alike(a: Type, b: Type) -> Bool {
  if (a, b) is (:list(left), :list(right)) { return are_alike(left, right) }
  a == b or (is_number(a) and is_number(b)) or (a, b) is (:node(_), :node(_))
}

// The model has no list properties, so every list was collected.
fn is_collected(request: Request, subject: Subject) -> Bool { request.type_of(subject) is :list(_) }

fn of_compared(request: Request, subjects: [Subject]) -> List<Fault> {
  when(subjects.any(subject => is_collected(request, subject)), :unordered_list)
}

pub fn of_grouping(request: Request, keys: [Subject]) -> List<Fault> {
  others = keys.filter(key => not is_collected(request, key))
  of_ending_stage(request)
    + of_terms(request, request.last_stage(), keys)
    + of_compared(request, keys.filter(key => not request.determines(others, key, exactly: true)))
}

pub fn of_total(request: Request, name: Str, total: Total) -> List<Fault> {
  stage = request.last_stage()
  has_matched = request.variables.any(each => each.stage == stage and not each.is_total())
  of_variable_name(request, name)
    + when(stage == 0 or has_matched, :no_grouping)
    + of_terms(request, max(stage - 1, 0), total.subjects())
    + of_source(request, total)
}

// The model has no texts, so only a number has a least or a greatest.
fn of_source(request: Request, total: Total) -> List<Fault> {
  match total.summary {
    :count_distinct | :collect_distinct => of_compared(request, total.subjects())
    :sum | :average | :least | :greatest =>
      when(not is_number(request.type_of(total.subject)), :cannot_total)
    else => []
  }
}

pub fn of_answer(request: Request, name: Str, answer: Total, place: Place) -> List<Fault> {
  part = request.stages[place.stage].parts[place.part]
  faults = of_variable_name(request, name)
    + when(not part.is_side, :not_a_side_part)
    + when(part.labels.is_empty() and part.links.is_empty(), :empty_side_part)
    + of_part_terms(request, answer.subjects())
    + of_source(request, answer)
    + of_place(request, answer.subjects().map(subject => subject.id), place)
      .filter(fault => fault != :closed_side_part)
  if not faults.is_empty() { return faults }

  // The filters that were accepted still have to be acceptable.
  var after = copy request
  after.stages[place.stage].parts[place.part].answers.push(answer)
  filtered = after.stages[place.stage].parts[0].subjects()
  when(filtered.any(subject => after.is_optional(subject.id)), :optional_answer)
}

pub fn of_side_sort(request: Request, subject: Subject, place: Place) -> List<Fault> {
  when(not request.stages[place.stage].parts[place.part].is_side, :not_a_side_part)
    + of_part_terms(request, [subject])
    + of_compared(request, [subject])
    + of_place(request, [subject.id], place)
}

pub fn of_cut(request: Request, place: Place) -> List<Fault> {
  part = request.stages[place.stage].parts[place.part]
  when(not part.is_side, :not_a_side_part)
    + when(part.sorts.is_empty(), :cut_without_sort)
    + of_place(request, [], place)
}

pub fn of_output(request: Request, name: Str, subject: Subject) -> List<Fault> {
  of_spelling(name)
    + when(request.columns.has(name), :duplicate_name)
    + of_terms(request, request.last_stage(), [subject])
}

pub fn of_sort(request: Request, column: Str) -> List<Fault> {
  subject = request.columns.get(column) else return [:unknown_column]
  of_compared(request, [subject])
}

pub fn of_build(request: Request) -> List<Fault> {
  when(request.columns.is_empty(), :no_columns)
    + of_ending_stage(request)
    + of_terms(request, request.last_stage(), request.columns.values())
}

fn of_ending_stage(request: Request) -> List<Fault> {
  stage = request.last_stage()
  before = request.stages.get(stage - 1)
  loses_filter = request.stages[stage].parts[1..].any(
    part => part.labels.is_empty() and part.links.is_empty() and not part.rules.is_empty()
  )
  lacks_answer = request.stages[stage].parts.any(
    part => part.is_side and part.answers.is_empty() and part != Part { is_side: true }
  )
  when(before is some(ended) and ended.keys.is_empty() and ended.totals.is_empty(), :empty_grouping)
    + when(loses_filter, :filter_on_empty_part)
    + when(lacks_answer, :unanswered_side_part)
}

fn of_spelling(name: Str) -> List<Fault> {
  is_odd = name.bytes.any(byte => byte is 0..=31 | 127 | '\\')
  when(name == "" or is_odd, :invalid_name)
}

fn of_variable_name(request: Request, name: Str) -> List<Fault> {
  of_spelling(name) + when(request.variables.any(each => each.name == name), :duplicate_name)
}

fn of_terms(request: Request, stage: Int, subjects: [Subject]) -> List<Fault> {
  subjects.flat_map(subject => {
    when(subject.is_x and request.variables[subject.id].is_total(), :unknown_property)
      + if request.is_private(subject.id) {
        [Fault.inside_side_part]
      } else {
        when(not request.can_read(stage, subject), :not_carried)
      }
  })
}

// Whether a part can use a side part's own nodes and links depends on which part it is.
fn of_part_terms(request: Request, subjects: [Subject]) -> List<Fault> {
  of_terms(request, request.last_stage(), subjects.filter(each => not request.is_private(each.id)))
}

fn of_place(request: Request, ids: [Int], named: Place?) -> List<Fault> {
  place = named else Place { stage: request.last_stage(), part: request.home(ids) }
  when(place.stage < request.last_stage(), :from_earlier_stage)
    + when(not request.stages[place.stage].parts[place.part].answers.is_empty(), :closed_side_part)
    + ids.flat_map(id => of_use(request, id, place))
}

fn of_use(request: Request, id: Int, place: Place) -> List<Fault> {
  variable = request.variables[id]
  is_own = Place { stage: variable.stage, part: variable.part } == place
  if request.is_private(id) { return when(not is_own, :inside_side_part) }
  if place.part == 0 {
    fault: Fault = if variable.is_answer() { :optional_answer } else { :needs_optional_part }
    return when(request.is_optional(id), fault)
  }

  is_later = variable.stage == place.stage and variable.part > place.part
  when(is_later or (is_own and variable.is_answer()), :from_later_part)
}
