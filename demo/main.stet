// A ray tracer, as a compiler for a small language might have translated it. Its scene, rays and
// hits all live in a heap of 64 words, so it's collected every few pixels, under generic frames.
// Each shape is a closure, which takes a ray and returns where that hits it.
import tagless { Address, Call, Code, Definition, Function, Member, Memory, Type, null }
import ./geometry { Hit, Ray, Vec3 }

const width = 72
const height = 22
const shades = ".:-=+*#%@"

// The compiler knows these from the definitions. `size_of` and `offset_of` give the same answers.
const hit_size = 4
const ray_size = 6
const closure_size = 2

// The offsets of the locals of `nearest`.
const items = 0
const query = 1
const best = 2

fn named(name: Str) -> Type { :named(name, []) }
fn list(item: Type) -> Type { :reference(:named("Cell", [item])) }

fn definitions() -> List<Definition> {
  t: Type = :parameter("T")
  vec3 = named("Vec3")
  [
    Definition { name: "Vec3", body: :record([("x", :number), ("y", :number), ("z", :number)]) },
    Definition { name: "Ray", body: :record([("origin", vec3), ("direction", vec3)]) },
    Definition { name: "Hit", body: :record([("distance", :number), ("normal", vec3)]) },
    Definition { name: "Cell", parameters: ["T"], body: :record([("head", t), ("tail", list(t))]) },
  ]
}

type Tracer {
  memory: Memory,
  floor: Function,
  make_floor: Call,
  make_sphere: Call,
  search_scene: Call,
  search_rest: Call,
}

// Describes this program, and enters its main function. What a function captures is in brackets.
//
//   type Shape = fn(&Ray) -> &Hit
//   fn floor[level](ray: &Ray) -> &Hit
//   fn sphere[center, radius](ray: &Ray) -> &Hit
//   fn nearest<T, Query, Answer>(items: List<T>, query: &Query) -> &Answer
//   fn main() { scene: List<Shape> = …; … nearest(scene, ray) … }
fn Tracer.new(capacity: Size) -> Tracer {
  var memory = Memory.new(definitions(), capacity)
  generic: List<Type> = [:parameter("T"), :parameter("Query"), :parameter("Answer")]
  entry = memory.add_function("main", [], [("scene", list(:closure))])
  floor = add_shape_function(edit memory, "floor", :number)
  sphere = add_shape_function(edit memory, "sphere", :record([
    ("center", named("Vec3")),
    ("radius", :number),
  ]))

  nearest = memory.add_function(
    "nearest",
    ["T", "Query", "Answer"],
    [
      ("items", list(generic[0])),
      ("query", :reference(generic[1])),
      ("best", :reference(generic[2])),
    ],
  )

  make_floor = memory.add_call(entry, floor, [])
  make_sphere = memory.add_call(entry, sphere, [])
  search_scene = memory.add_call(entry, nearest, [:closure, named("Ray"), named("Hit")])
  search_rest = memory.add_call(nearest, nearest, generic)
  memory.enter(memory.add_call(none, entry, []), [null])
  Tracer { memory, floor, make_floor, make_sphere, search_scene, search_rest }
}

fn add_shape_function(edit memory: Memory, name: Str, captured: Type) -> Function {
  locals: List<Member> = [("captured", :reference(captured)), ("ray", :reference(named("Ray")))]
  memory.add_function(name, [], locals, captured)
}

fn Tracer.add_shape(edit self, site: Call, numbers: [F64]) {
  code = @memory.code_for(site)

  // Making room may move the scene, so its address is only read afterward.
  @memory.make_room(@memory.captured_size(code) + closure_size + 1)
  captured = @memory.allocate(numbers.map(F64.bits))
  cell = @memory.allocate([code, captured, @memory.locals(0)[0]])
  @memory.locals(0)[0] = cell
}

// Returns the address of the nearest hit, or null. `call` is where it's being called from.
// allow(may-not-terminate): each call goes one shape down the scene's list.
fn Tracer.nearest(edit self, call: Call, shapes: Address, ray: Address) -> Address {
  if shapes == null { return null }

  frame = @memory.enter(call, [shapes, ray, null])
  found = @nearest(@search_rest, @memory.load(shapes, closure_size), ray)
  @memory.locals(frame)[best] = found

  // `shapes` and `ray` may have moved during that call, but the frame's locals have been updated.
  locals = @memory.locals(frame)
  hit = @call_shape(@memory.load(locals[items], 0), @memory.load(locals[items], 1), locals[query])
  other = @memory.locals(frame)[best]
  @memory.leave()
  is_nearer = hit != null and (other == null or @hit_at(hit).distance < @hit_at(other).distance)
  if is_nearer { hit } else { other }
}

// Calls a closure, and returns the address of its hit, or null.
fn Tracer.call_shape(edit self, code: Code, captured: Address, ray: Address) -> Address {
  @memory.enter_code(code, [captured, ray])
  var answer = null
  if @intersect(code, captured, ray) is some(hit) {
    @memory.make_room(hit_size)
    answer = @memory.allocate(hit.words())
  }

  @memory.leave()
  answer
}

fn Tracer.intersect(self, code: Code, captured: Address, ray_address: Address) -> Hit? {
  ray = Ray.from_words(@memory.words_at(ray_address, ray_size))
  if @memory.function_of(code) == @floor {
    return ray.hit_floor(F64.from_bits(@memory.load(captured, 0)))
  }

  center = Vec3.from_words(@memory.words_at(captured, 3))
  ray.hit_sphere(center, F64.from_bits(@memory.load(captured, 3)))
}

fn Tracer.hit_at(self, address: Address) -> Hit {
  Hit.from_words(@memory.words_at(address, hit_size))
}

fn Tracer.cast(edit self, ray: Ray) -> Hit? {
  @memory.make_room(ray_size)
  address = @memory.allocate(ray.words())
  hit = @nearest(@search_scene, @memory.locals(0)[0], address)
  if hit == null { none } else { @hit_at(hit) }
}

fn Tracer.shade(edit self, ray: Ray) -> u8 {
  hit = @cast(ray) else return ' '
  point = ray.at(hit.distance)
  sun = Vec3(-1.0, 1.3, -0.7).unit()
  is_lit = @cast(Ray { origin: point, direction: sun }) is none
  if hit.normal.y == 1.0 {
    return if is_lit { '.' } else { ' ' }
  }

  light = if is_lit { hit.normal.dot(sun) } else { 0.0 }
  shades[1 + (light * F64(shades.size - 1)).to_int_clamped(0, shades.size - 2)]
}

fn Tracer.draw(edit self) -> Text {
  @add_shape(@make_floor, [-1.0])
  @add_shape(@make_sphere, [-0.2, 0.2, 5.0, 1.2])
  @add_shape(@make_sphere, [2.0, -0.3, 4.6, 0.7])
  @add_shape(@make_sphere, [-1.9, -0.5, 4.0, 0.5])

  var picture = ""
  for row in 0..height {
    for column in 0..width {
      // A character is about twice as tall as it's wide.
      direction = Vec3(F64(column - width / 2), F64(14 - 2 * row), 55.0).unit()
      picture.push(@shade(Ray { origin: Vec3(0.0, 0.5, 0.0), direction }))
    }

    picture.push('\n')
  }

  picture
}

fn main() {
  var tracer = Tracer(64)
  Console.print(tracer.draw())
  Console.print("{tracer.memory.collect()}")
}
