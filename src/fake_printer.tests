// The printer of PRINTER.md, as it behaves on a good day. It also checks the rules at every call.
import codec
import json { Json }
import sha256
import server/scenarios { FakeResponse, PeerRequest, Peers }
import ./plan { Job, Order, Status }

data Upload { html: Text, checked_at: Moment }

pub shared type FakePrinter {
  pub orders: List<Order> = [],
  files: Map<Text, Upload> = Map(),
  requested: Map<Text, Int> = Map.of_pairs([("ann", 2), ("luis", 1)]),
  check_time: Duration = 8s,
  upload_time: Duration = 0s,
  stalled_file: Text? = none,
  // What a queued order becomes when it's asked to be canceled.
  after_cancel: Status = :canceled,
  heeds_reference: Bool = true,
  // What follows the status in the reply to a file check.
  after_status: Text = `, "reason": "it's smudged"`,
}

pub fn FakePrinter.new() -> FakePrinter { FakePrinter {} }
pub fn FakePrinter.add(edit self, order: Order) { @orders.push(order) }
pub fn FakePrinter.set_check_time(edit self, time: Duration) { @check_time = time }
pub fn FakePrinter.set_upload_time(edit self, time: Duration) { @upload_time = time }
pub fn FakePrinter.stall_upload_of(edit self, digest: Str) { @stalled_file = digest }
pub fn FakePrinter.set_after_cancel(edit self, status: Status) { @after_cancel = status }
pub fn FakePrinter.ignore_reference(edit self) { @heeds_reference = false }
pub fn FakePrinter.set_after_status(edit self, members: Str) { @after_status = members }

pub fn FakePrinter.set_requested(edit self, household: Str, copies: Int) {
  @requested[household] = copies
}

pub fn FakePrinter.set_status(edit self, id: Str, status: Status) {
  edit order = @orders.first_where(order => order.id == id) else panic("there's no order {id}")
  order.status = status
}

// Each order, as in "P1 ann 2 queued".
pub fn FakePrinter.summary(self) -> List<Text> {
  @orders.map(order => "{order.id} {order.household} {order.job.copies} {order.status.name}")
}

pub fn FakePrinter.file_of(self, order: Order) -> Text { @files[order.job.file].html }

fn FakePrinter.confirmed_for(self, household: Str) -> List<Order> {
  @orders.filter(order => order.household == household and order.status is not :draft | :canceled)
}

// The file of each copy that's confirmed for the household, and not canceled.
pub fn FakePrinter.copies_for(self, household: Str) -> List<Text> {
  @confirmed_for(household).flat_map(order => List.filled(order.job.copies, @file_of(order)))
}

fn refusal(status: Int, reason: Str) -> FakeResponse {
  FakeResponse { status, body: json.object().put("error", reason).finish() }
}

fn verdict(upload: Upload, now: Moment) -> Str {
  if now < upload.checked_at {
    "checking"
  } else if upload.html.contains("smudge") {
    "rejected"
  } else {
    "accepted"
  }
}

data Draft is Json { reference: Text, job: Job }

fn FakePrinter.draft(edit self, request: PeerRequest) -> FakeResponse {
  draft = json.try_decode<Draft>(request.body) else panic("a malformed draft")
  upload = @files[draft.job.file]
  expect verdict(upload, request.at) == "accepted" and draft.job.copies > 0
  expect upload.html.contains("For {draft.job.name}")
  if draft.job.address.has("Nowhere") { return refusal(422, "no such address") }

  @orders.push(Order {
    id: "P{@orders.size + 1}",
    household: draft.reference,
    status: :draft,
    job: draft.job,
  })

  FakeResponse { status: 201 }
}

fn FakePrinter.confirm(edit self, id: Str) -> FakeResponse {
  order = copy (@orders.first_where(order => order.id == id) else return refusal(404, "not found"))
  if order.status is :canceling | :canceled { return refusal(409, "it's canceled") }
  if order.status is not :draft { return FakeResponse {} }

  // Whatever this replaces has been canceled, and it makes no copy too many.
  expect not @orders.any(other => {
    is_replaced =
      other.status is :canceling or (other.status is :queued and other.job.file != order.job.file)
    other.household == order.household and is_replaced
  })

  @set_status(id, :queued)
  expect @confirmed_for(order.household).sum(other => Int(other.job.copies))
    <= @requested[order.household]
  FakeResponse {}
}

fn FakePrinter.cancel(edit self, id: Str) -> FakeResponse {
  edit order = @orders.first_where(order => order.id == id) else return refusal(404, "not found")
  if order.status is :draft { order.status = :canceled }
  if order.status is :queued { order.status = @after_cancel }
  if order.status.is_printed { refusal(409, "it's at the press") } else { FakeResponse {} }
}

pub FakePrinter is Peers {
  fn respond(edit self, request: PeerRequest) -> FakeResponse {
    if request.header("authorization") != "Bearer placeholder-token" {
      return refusal(401, "unknown token")
    }

    match request.route {
      ["PUT", "files", digest] => {
        expect digest == codec.hex(sha256.sha256(request.body))
        if @stalled_file == digest { return FakeResponse { status: 0, delay_ms: 1000h.ms() } }
        _ = @files.get_or_insert(digest, Upload {
          html: request.body,
          checked_at: request.at + @upload_time + @check_time,
        })

        FakeResponse { status: 202, delay_ms: @upload_time.ms() }
      }
      ["GET", "files", digest] => {
        upload = @files.get(digest) else return refusal(404, "not found")
        FakeResponse { body: "\{\"status\": \"{verdict(upload, request.at)}\"{@after_status}}" }
      }
      ["GET", "projects", "long-way", "orders"] => {
        reference = if @heeds_reference { request.query.get("reference") } else { none }
        orders = @orders.filter(order => reference is none or reference == order.household)
        FakeResponse { body: json.object().put("orders", orders).finish() }
      }
      ["POST", "projects", "long-way", "orders"] => @draft(request)
      ["POST", "orders", id, "confirm"] => @confirm(id)
      ["POST", "orders", id, "cancel"] => @cancel(id)
      else => refusal(404, "not found")
    }
  }
}
