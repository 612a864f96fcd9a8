// The growers and sprinters that search in order, and share the work between them.
import ./grower { Grower }
import ./sprinter as sprinters { Sprinter, Track }
import ./square { Shape }
import ./tables { Tables }

const worker_count = 48
const steps_per_round = 10_000

// A seed becomes a grower when it first runs, so that all cores share that work too.
type Worker<c, o> = sprinter(Box<Sprinter>) | grower(Grower<c, o>) | seed(Shape)

pub type Crew<c, o> {
  track: Box<Track>?,  // made for the first sprinter
  next_start: Size = 0,
  workers: List<Worker<c, o>> = [],
}

pub fn Crew.new<c, o>() -> Crew<c, o> { Crew { track: none } }

pub fn Crew.has_finished<c, o>(self, tables: Tables<c>) -> Bool {
  @next_start == tables.starts.stances.size and @workers.is_empty()
}

// Has every worker take the same number of steps, and returns the coverings that they've found.
pub fn Crew.run_round<c, o>(edit self, tables: Tables<c>) -> List<Shape> {
  @fill_vacancies(tables)
  @workers.parallel_each((_, edit worker) => {
    if worker is :seed(seed) { worker = :grower(Grower<c, o>.from_seed(tables, seed)) }
    match edit worker {
      :sprinter(sprinter) =>
        sprinter.run(@track else panic("sprinters have a track"), steps_per_round)
      :grower(grower) => grower.run(tables, steps_per_round)
      :seed(_) => {}
    }
  })

  var found = List<Shape>(), seeds = List<Shape>()
  for edit worker in @workers {
    found.append(worker.take_found())
    if edit worker is :sprinter(sprinter) { seeds.append(sprinter.take_seeds()) }
  }

  @workers.retain(worker => not worker.is_done())
  for seed in take seeds { @workers.push(:seed(seed)) }
  found
}

// New workers take the starts that are left, and then work that's split off from the others.
fn Crew.fill_vacancies<c, o>(edit self, tables: Tables<c>) {
  // The crew gains a worker for every start that it takes, and for every split.
  claim @workers.size - old @workers.size == @next_start - old @next_start + Worker.split.calls.size

  if @track is none and tables.area <= sprinters.max_area { @track = Box.of(Track.new(tables)) }
  while @workers.size < worker_count and @next_start < tables.starts.stances.size {
    @workers.push(
      if @track is some(track) {
        :sprinter(Box.of(Sprinter.new(tables, track, @next_start)))
      } else {
        :grower(Grower<c, o>.new(tables, @next_start))
      }
    )

    @next_start += 1
  }

  // The shallower a split is, the more work it's likely to hand over.
  var depths = @workers.map(worker => worker.split_depth())
  while @workers.size < worker_count {
    index = depths.find_min_by(depth => depth else Int.max_value()) else return
    depth = depths[index] else return
    other = @workers[index].split(depth)
    depths[index] = @workers[index].split_depth()
    depths.push(other.split_depth())
    @workers.push(other)
  }
}

fn Worker.is_done<c, o>(self) -> Bool {
  match self {
    :sprinter(sprinter) => sprinter.is_done()
    :grower(grower) => grower.is_done()
    :seed(_) => false
  }
}

fn Worker.take_found<c, o>(edit self) -> List<Shape> {
  match edit self {
    :sprinter(sprinter) => sprinter.take_found()
    :grower(grower) => grower.take_found()
    :seed(_) => []
  }
}

fn Worker.split_depth<c, o>(self) -> Int? {
  match self {
    :sprinter(sprinter) => sprinter.split_depth()
    :grower(grower) => grower.split_depth()
    :seed(_) => none
  }
}

fn Worker.split<c, o>(edit self, depth: Int) -> Worker<c, o> {
  match edit self {
    :sprinter(sprinter) => :sprinter(Box.of(sprinter.split()))
    :grower(grower) => :grower(grower.split(depth))
    :seed(_) => panic("a seed has no depth to split at")
  }
}
