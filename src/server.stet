// One server: its workers, the requests that are queued for them, and its heap.
import ./heap { CopyingHeap }
import ./ledger { Ending }
import ./setup { Setup }
import ./trace { Request }
import ./units { Bytes }

// A request allocates its bytes as this many objects, at even intervals from its start.
const objects_per_request = 4

type Job {
  request: Size,
  objects: Int where 0 <= it <= objects_per_request = 0,
  has_forced_collection: Bool = false,  // For the object that it's trying to allocate now.
}

pub type Progress =
  | works_for(Int)
  | needs_collection  // The same step has to be tried again after one.
  | ends(Ending)

pub type Server {
  pub readonly heap: CopyingHeap,
  max_workers: Int where it >= 1,
  jobs: List<Job> = [],  // Each worker's latest. A worker's number is also its root in the heap.
  idle_workers: List<Size> = [],
  queue: Deque<Size> = Deque(),
  pub readonly unfinished: Size = 0,
  // The request that each worker is running, or none if it's idle.
  pub readonly running: ProofOnly<List<Size?>> = proof_only([]),
}
  claim @running.size == @jobs.size == @heap.in_use.size
  // What's in use in the heap is the objects that running requests have allocated.
  claim every worker, job in @jobs {
    if @running[worker] is some(request) {
      request == job.request and @heap.in_use[worker].size == job.objects
    } else {
      @heap.in_use[worker] == []
    }
  }
  claim every worker in @idle_workers { worker < @jobs.size }
  claim every worker, request in @running { @idle_workers.count_of(worker) == Int(request is none) }
  // A request only queues behind one that's running.
  claim @queue.items().size == 0 or (@idle_workers.is_empty() and @jobs.size > 0)
  claim @unfinished == @running.count(request => request is not none) + @queue.items().size

// How many times the request is running or queued here.
pub spec fn Server.holds(self, request: Size) -> Int {
  claim result >= 0

  @running.count_of(request) + @queue.items().count_of(request)
}

pub spec fn Server.running_on(self, worker: Int) -> Size? {
  if 0 <= worker < @running.size { @running[worker] } else { none }
}

// A queue can't be stranded, with no worker to come back for it.
pub proof fn an_idle_server_holds_nothing(server: Server, request: Size) {
  require every worker in 0..server.running.size { server.running_on(worker) is none }
  claim server.holds(request) == 0
}

// No fewer than the steps that its running requests have to take before one ends. Each object may
// take two tries.
pub spec fn Server.steps_left(self) -> Int {
  claim result >= 0

  @jobs.sum(job => 2 * (objects_per_request - job.objects) + Int(not job.has_forced_collection))
}

pub fn Server.new(setup: Setup) -> Server {
  claim result.running == [] and every request: Size { result.holds(request) == 0 }
  claim result.heap.capacity == setup.heap and result.heap.resident == setup.resident

  Server { heap: CopyingHeap.new(setup.heap, setup.resident), max_workers: setup.workers }
}

pub fn Server.request_of(self, worker: Size) -> Size {
  claim if @running_on(worker) is some(request) { result == request }

  @jobs[worker].request
}

// Returns the worker that starts on the request, or none if it has to queue.
pub fn Server.accept(edit self, request: Size) -> Size? {
  claim every other: Size {
    @holds(other) == (old self).holds(other) + Int(other == request)
  }

  claim if result is some(worker) { (old self).running_on(worker) is none }
  claim every worker: Size {
    @running_on(worker) == if result == worker { request } else { (old self).running_on(worker) }
  }

  @unfinished += 1
  if @idle_workers.pop() is some(worker) {
    @jobs[worker] = Job { request }
    @running = proof_only(@running.with_item_at(worker, request))
    return worker
  }

  if @jobs.size == @max_workers {
    @queue.push_back(request)
    return none
  }

  @jobs.push(Job { request })
  @running = proof_only(@running + [request])
  @heap.add_root()
  @jobs.size - 1
}

// Takes a worker's next step, which is to allocate an object or to finish.
pub fn Server.step(edit self, worker: Size, request: Request) -> Progress {
  proved require @running_on(worker) is not none
  spec objects = (old @heap.in_use)[worker]
  claim @running == old @running and every other: Size { @holds(other) == (old self).holds(other) }

  claim result is :ends(_) or @steps_left() < (old self).steps_left()

  claim result is not :ends(:lost | :refused)

  // A request finishes once it has all its objects, and only fails if the next one doesn't fit.
  claim (result is :ends(:finished)) == (objects.size == objects_per_request)
  claim if result is :ends(:out_of_memory) | :needs_collection {
    @heap.used + share(request.bytes, objects.size) > @heap.capacity
  }

  claim @heap.in_use
    == if result is :works_for(_) {
      (old @heap.in_use).with_item_at(worker, objects + [share(request.bytes, objects.size)])
    } else {
      old @heap.in_use
    }

  edit job = @jobs[worker]
  if job.objects == objects_per_request { return :ends(:finished) }

  if not @heap.allocate(worker, share(request.bytes, job.objects)) {
    if job.has_forced_collection { return :ends(:out_of_memory) }
    job.has_forced_collection = true
    return :needs_collection
  }

  work = share(request.work, job.objects)
  job.objects += 1
  job.has_forced_collection = false
  :works_for(work)
}

// Lets go of a request that has ended. Returns whether its worker took another from the queue.
pub fn Server.release(edit self, worker: Size) -> Bool {
  proved require @running_on(worker) is not none
  claim every request: Size {
    @holds(request) == (old self).holds(request) - Int((old self).running_on(worker) == request)
  }

  claim result == (@running_on(worker) is not none)
  claim every other: Size {
    other == worker or @running_on(other) == (old self).running_on(other)
  }

  claim @heap.in_use == (old @heap.in_use).with_item_at(worker, [])

  @heap.clear_root(worker)
  @unfinished -= 1
  request = @queue.pop_front() else {
    @idle_workers.push(worker)
    @running = proof_only(@running.with_item_at(worker, none))
    return false
  }

  @jobs[worker] = Job { request }
  @running = proof_only(@running.with_item_at(worker, request))
  true
}

// Returns how many bytes were copied.
pub fn Server.collect(edit self) -> Bytes {
  claim result == @heap.resident + @heap.in_use.sum(sizes => sizes.sum())
  claim @heap.in_use == old @heap.in_use and @steps_left() == (old self).steps_left()
  claim @running == old @running
    and every request: Size { @holds(request) == (old self).holds(request) }

  @heap.collect()
}

// Leaves only the resident data in the heap, as an outage does.
pub fn Server.wipe(edit self) {
  require @unfinished == 0
  claim @heap.used == @heap.resident
  claim @running == old @running and @steps_left() == (old self).steps_left()
  claim every request: Size { @holds(request) == (old self).holds(request) }

  _ = @heap.collect()
}

// One object's part of a request's bytes or work. The parts add up to exactly the total.
fn share(total: Size, object: Int) -> Int {
  total * (object + 1) / objects_per_request - total * object / objects_per_request
}
