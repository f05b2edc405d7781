// Makes up programs: random generic definitions, functions and calls, and values of their types.
import random
import tagless { Call, Definition, Function, Member, Memory, Type, UnresolvedCode, null }
import ./audit { without_member_names }
import ./memories { snapshot_of }
import ./plain { Snapshot }

const parameters: List<Text> = ["A", "B"]
const definition_count = 4
const function_count = 3

// These keep the plain collector quick. A type can double in size at each call or reference.
const max_value_size = 150
const max_reference_depth = 4
const max_call_depth = 6

data Site { call: Call, caller: Int?, callee: Int, arguments: List<Type> }

// `depth` counts the calls that the arguments were passed through, whose frames may have gone.
data Instance { function: Int, arguments: List<Type>, depth: Int }

data Object { address: u64, held: Type }

pub type World {
  pub memory: Memory,
  pub rng: random.Rng,
  pub definitions: List<Definition>,
  pub collections: Int = 0,
  pub readonly objects_allocated: Int = 0,
  locals: List<Type> = [],
  captured: List<Type> = [],
  sites: List<Site> = [],
  frames: List<Instance> = [],
  codes: List<Instance> = [],
  objects: List<Object> = [],
}

pub fn World.new(seed: u32) -> World {
  var rng = random.new(seed)
  definitions = List.filled_by(definition_count, index => {
    Definition { name: "D{index}", parameters, body: any_type(edit rng, 3, parameters, index) }
  })

  var world = World { memory: Memory.new(definitions, 1 << 30), rng, definitions }
  var functions = List<Function>()
  for index in 0..function_count {
    locals = any_members(edit world.rng, 2, parameters, definition_count)
    captured = any_type(edit world.rng, 2, parameters, definition_count)
    functions.push(world.memory.add_function("f{index}", parameters, locals, captured))
    world.captured.push(captured)
    world.locals.push(:record(locals))
  }

  for callee in 0..function_count {
    world.add_site(functions, none, callee)
    for caller in 0..function_count { world.add_site(functions, caller, callee) }
  }

  world
}

fn World.add_site(edit self, functions: [Function], caller: Int?, callee: Int) {
  in_scope: List<Text> = if caller is none { [] } else { parameters }
  arguments = List.filled_by(parameters.size, _ => {
    if @rng.below(30) == 0 {
      Type.unknown
    } else {
      any_type(edit @rng, 1, in_scope, definition_count)
    }
  })

  call = @memory.add_call(caller.map(index => functions[index]), functions[callee], arguments)
  @sites.push(Site { call, caller, callee, arguments })
}

// Only the first `in_place` definitions are held in place, so that none contains itself.
fn any_type(edit rng: random.Rng, depth: Int, in_scope: [Text], in_place: Int) -> Type {
  if depth == 0 {
    leaves = in_scope.map(name => Type.parameter(name)) + [Type.number, :reference(:number)]
    return leaves[rng.below(leaves.size)]
  }

  match rng.below(11) {
    0 => :reference(any_type(edit rng, depth - 1, in_scope, definition_count))
    1 => :array(any_type(edit rng, depth - 1, in_scope, definition_count))
    2 => :repeat(rng.below(4), any_type(edit rng, depth - 1, in_scope, in_place))
    3 => :record(any_members(edit rng, depth - 1, in_scope, in_place).first_items(rng.below(6)))
    4 => :variant(any_members(edit rng, depth - 1, in_scope, in_place))
    5 | 6 => :reference(any_named(edit rng, in_scope, definition_count))
    7 if in_place > 0 => any_named(edit rng, in_scope, in_place)
    // A record with many references is traced in another way than one with a few.
    8 => :record(List.filled_by(20, index => ("m{index}", any_type(edit rng, 0, in_scope, 0))))
    9 => :closure
    else => any_type(edit rng, 0, in_scope, in_place)
  }
}

fn any_named(edit rng: random.Rng, in_scope: [Text], choices: Int) -> Type {
  arguments = List.filled_by(parameters.size, _ => {
    first = any_type(edit rng, 0, in_scope, 0)
    if rng.below(4) > 0 { first } else { Type.record([("a", first), ("b", :reference(first))]) }
  })

  :named("D{rng.below(choices)}", arguments)
}

fn any_members(edit rng: random.Rng, depth: Int, in_scope: [Text], in_place: Int) -> List<Member> {
  List.filled_by(
    1 + rng.below(5),
    index => ("m{index}", any_type(edit rng, depth, in_scope, in_place)),
  )
}

// Picks a call that can be entered, and says what it would enter.
fn World.any_call(edit self) -> (Call, Instance) {
  top = @frames.last()
  caller = if top is some(frame) and frame.depth < max_call_depth { frame.function } else { none }
  site = @rng.choice(@sites.filter(it => it.caller is none or it.caller == caller))
    else panic("any function can be called from outside")
  inherited: List<Type> = if top is some(frame) { frame.arguments } else { [] }
  arguments = site.arguments.map(it => plain.substitute(it, parameters, inherited))
  depth = if site.caller is not none and top is some(frame) { frame.depth + 1 } else { 1 }
  (site.call, Instance { function: site.callee, arguments, depth })
}

fn World.any_locals(edit self, instance: Instance) -> List<u64> {
  locals = @locals_of(instance)
  if plain.has_unknown(locals) { [@any_number()] } else { @any_value(locals, 0) }
}

pub fn World.enter(edit self) {
  (call, instance) = @any_call()
  words = @any_locals(instance)
  @memory.enter(call, words)
  @frames.push(instance)
}

pub fn World.enter_code(edit self) {
  if @codes.is_empty() { return }
  at = @rng.below(@codes.size)
  instance = @codes[at]
  words = @any_locals(instance)
  @memory.enter_code(u64(at + 1), words)
  @frames.push(instance)
}

// Makes a tail call, and checks that only the newest frame's words have changed.
pub fn World.tail_call(edit self) {
  if @frames.is_empty() { return }
  (call, instance) = @any_call()
  words = @any_locals(instance)
  depth = @frames.size - 1
  var expected = @snapshot()
  expected.frames[depth] = words
  expect @memory.tail_call(call, words) == depth
  expect @snapshot() == expected
  @frames[depth] = instance
}

// Asks for a code, and checks the answer.
pub fn World.ask(edit self) {
  (call, instance) = @any_call()
  if instance.arguments.any(plain.has_unknown) {
    expect @memory.code_for(call) fails UnresolvedCode { function: "f{instance.function}" }
    return
  }

  at = @codes.find_where(code => code.is_same_as(instance)) else @codes.size
  if at == @codes.size { @codes.push(instance) }
  code = @memory.code_for(call)
  expect code == u64(at + 1)
  expect @memory.captured_size(code) == plain.size_of(@definitions, @captured_by(instance))
}

fn Instance.is_same_as(self, other: Instance) -> Bool {
  @function == other.function
    and @arguments.map(without_member_names) == other.arguments.map(without_member_names)
}

pub fn World.leave(edit self) {
  if @frames.pop() is not none { @memory.leave() }
}

// Gives some object a new value, which may refer to objects that are newer than it.
pub fn World.overwrite(edit self) {
  object = @rng.choice(@objects) else return
  value = @any_value(object.held, 1)
  @memory.words_at(object.address, value.size).copy_from(value)
}

// Most numbers are the address of an object, or of a word inside one.
pub fn World.any_number(edit self) -> u64 {
  object = @rng.choice(@objects) else return @rng.next()
  if @rng.below(8) == 0 { @rng.next() } else { object.address + u64(@rng.below(2)) }
}

fn World.any_value(edit self, of: Type, depth: Int) -> List<u64> {
  match of {
    :number => [@any_number()]
    :reference(target) => [@any_object(target, depth)]
    :array(item) => {
      count = if @rng.below(8) == 0 { 70 } else { @rng.below(3) }
      [@any_object(:repeat(count, item), depth), u64(count)]
    }
    :repeat(count, item) =>
      List.filled_by(count, _ => @any_value(item, depth + count / 30)).flatten()
    :record(fields) => fields.flat_map(((_, field)) => @any_value(field, depth))
    :variant(cases) => {
      case = @rng.below(cases.size)
      var words: List<u64> = [u64(case)]
      words += @any_value(cases[case].1, depth)
      for _ in words.size..plain.size_of(@definitions, of) { words.push(@any_number()) }
      words
    }
    :named(name, arguments) => @any_value(plain.unfold(@definitions, name, arguments), depth)
    :closure => {
      if @codes.is_empty() or @rng.below(8) == 0 { return [@any_number(), null] }
      at = @rng.below(@codes.size)
      [u64(at + 1), @any_object(@captured_by(@codes[at]), depth)]
    }
    :parameter(_) | :unknown => panic("it's resolved")
  }
}

fn World.any_object(edit self, held: Type, depth: Int) -> u64 {
  if @rng.below(3) == 0 and @rng.choice(@objects.filter(it => it.held == held)) is some(shared) {
    return shared.address
  }

  size = plain.size_of(@definitions, held)
  if depth >= max_reference_depth or size > max_value_size or @rng.below(6) <= depth - 1 {
    return null
  }

  // The object is listed before it's filled in, so that what it leads to can lead back to it.
  address = @memory.allocate(List.filled(size, u64(0)))
  if size > 0 {
    @objects.push(Object { address, held })
    @objects_allocated += 1
  }

  value = @any_value(held, depth + 1)
  @memory.words_at(address, size).copy_from(value)
  address
}

pub fn World.frame_types(self) -> List<Type> { @frames.map(frame => @locals_of(frame)) }
pub fn World.captures(self) -> List<Type> { @codes.map(code => @captured_by(code)) }

fn World.locals_of(self, instance: Instance) -> Type {
  plain.substitute(@locals[instance.function], parameters, instance.arguments)
}

fn World.captured_by(self, instance: Instance) -> Type {
  plain.substitute(@captured[instance.function], parameters, instance.arguments)
}

pub fn World.snapshot(edit self) -> Snapshot { snapshot_of(edit @memory) }

pub fn World.follow_moves(edit self, moves: Map<u64, u64>) {
  @objects = @objects.filter_map(it => Object { ..it, address: try moves.get(it.address) })
}
