// One server: its workers, the requests that are queued for them, and its heap.
import ./heap { CopyingHeap }
import ./ledger { Ending }
import ./setup { Setup }
import ./trace { Request }

// A request allocates its bytes as this many objects, at even intervals from its start.
const objects_per_request = 4

type Job {
  request: Size,
  objects: Int where 0 <= it <= objects_per_request = 0,
  has_forced_collection: Bool = false,  // For the object that it's trying to allocate now.
}

pub type Progress =
  | works_for(Int)
  | needs_collection  // The same step has to be tried again after one.
  | ends(Ending)

pub type Server {
  pub heap: CopyingHeap,
  max_workers: Int,
  jobs: List<Job> = [],  // Each worker's latest. A worker's number is also its root in the heap.
  idle_workers: List<Size> = [],
  queue: Deque<Size> = Deque(),
  pub readonly unfinished: Size = 0,
}

pub fn Server.new(setup: Setup) -> Server {
  Server { heap: CopyingHeap.new(setup.heap, setup.resident), max_workers: setup.workers }
}

pub fn Server.request_of(self, worker: Size) -> Size { @jobs[worker].request }

// Returns the worker that starts on the request, or none if it has to queue.
pub fn Server.accept(edit self, request: Size) -> Size? {
  @unfinished += 1
  if @idle_workers.pop() is some(worker) {
    @jobs[worker] = Job { request }
    return worker
  }

  if @jobs.size == @max_workers {
    @queue.push_back(request)
    return none
  }

  @jobs.push(Job { request })
  @heap.add_root()
  @jobs.size - 1
}

// Takes a worker's next step, which is to allocate an object or to finish.
pub fn Server.step(edit self, worker: Size, request: Request) -> Progress {
  edit job = @jobs[worker]
  if job.objects == objects_per_request { return :ends(:finished) }

  if not @heap.allocate(worker, share(request.bytes, job.objects)) {
    if job.has_forced_collection { return :ends(:out_of_memory) }
    job.has_forced_collection = true
    return :needs_collection
  }

  work = share(request.work, job.objects)
  job.objects += 1
  job.has_forced_collection = false
  :works_for(work)
}

// Lets go of a request that has ended. Returns whether its worker took another from the queue.
pub fn Server.release(edit self, worker: Size) -> Bool {
  @heap.clear_root(worker)
  @unfinished -= 1
  request = @queue.pop_front() else {
    @idle_workers.push(worker)
    return false
  }

  @jobs[worker] = Job { request }
  true
}

// One object's part of a request's bytes or work. The parts add up to exactly the total.
fn share(total: Size, object: Int) -> Int {
  total * (object + 1) / objects_per_request - total * object / objects_per_request
}
