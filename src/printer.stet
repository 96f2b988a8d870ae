// The printing service, whose API is set out in PRINTER.md.
import json { Json }
import web
import ./book { Book }
import ./plan { Job, Order }

// `project` is the memoir's id, which keeps its orders apart from others in the same account.
pub type Printer { api: web.Client, project: Text }

pub data BadSetting { message: Text }

// A call that failed. Unless the printer refused it, it may have taken effect, or may yet.
pub data Trouble { message: Text, is_refusal: Bool = false }

pub fn connect(project: Str) -> Printer {
  api = web.from_env(url: "PRINTER_URL", bearer: "PRINTER_TOKEN") catch e {
    fail BadSetting { message: "{e}" }
  }

  Printer { api: web.Client { ..api, timeout: 30s, retry: web.Retry {} }, project }
}

data Explanation is Json { error: Text }

// Fails unless the response is a success, or has the one other status that the caller can handle.
// `purpose` follows "can't" in the message.
fn Printer.call(
  self,
  purpose: Str,
  path: Url,
  request: web.Request,
  also: u16? = none,
) -> web.Response {
  outcome = @api.send(path, request)
  :response(response) = outcome
    else fail Trouble { message: "can't {purpose}: {outcome.describe()}" }
  if response.ok() or response.status == also { return response }

  reason = json.try_decode<Explanation>(response.lossy_text()).map(body => ", {body.error}") else ""
  fail Trouble {
    message: "can't {purpose}: the printer answered {response.status}{reason}",
    is_refusal: 400 <= response.status < 500 and response.status is not 408 | 429,
  }
}

fn read_reply<T: Json + Owned>(response: web.Response) -> T {
  response.parse_json<T>() catch e {
    fail Trouble { message: "can't read the printer's reply: {e.operator_message()}" }
  }
}

data OrderList is Json { orders: List<Order> }

fn Printer.list(self, path: Url) -> List<Order> {
  claim if succeeds {
    last read_reply<OrderList>(_) returned reply and result == reply.orders
  }

  read_reply<OrderList>(@call("list the orders", path, web.Request {})).orders
}

// Returns every order that this memoir has ever had, oldest first.
pub fn Printer.all_orders(self) -> List<Order> {
  claim if succeeds { last Printer.list returned listed and result == listed }

  @list("/projects/{@project}/orders")
}

// The filter is applied here too, since another household's order would look outdated and be
// canceled.
pub fn Printer.orders_of(self, household: Str) -> List<Order> {
  claim if succeeds {
    every order in result { order.household == household }
  }

  // None of the household's own orders is left out, or it could be placed again.
  claim if succeeds {
    last Printer.list returned listed
      and result == listed.filter(order => order.household == household)
  }

  @list("/projects/{@project}/orders?reference={household}")
    .filter(order => order.household == household)
}

pub type CheckStatus = checking | accepted | rejected
pub data FileCheck is Json { status: CheckStatus, reason: Text? = none }

// Returns none if the printer doesn't have the file.
pub fn Printer.file_check(self, digest: Str) -> FileCheck? {
  response = @call("ask about the book", "/files/{digest}", web.Request {}, also: 404)
  if response.status == 404 { none } else { read_reply<FileCheck>(response) }
}

// The slowest line that a book has to get through, which is 0.5 Mbit/s.
const slowest_bytes_per_second = 62_500

pub fn Printer.upload(self, book: Book) {
  claim before Printer.call(_, _, _, request, _) {
    request.body is :bytes(_, body) and body == book.html().bytes
  }

  // Each try has five minutes at least, and longer than its book takes at 0.5 Mbit/s.
  claim before Printer.call(_, _, _, request, _) {
    request.body is :bytes(_, body)
      and request.timeout is some(limit)
      and limit >= 5m
      and limit.seconds() * 500_000 > body.size * 8
  }

  html = book.html()
  request = web.Request {
    method: "PUT",
    body: :bytes("text/html; charset=utf-8", html),
    timeout: 5m + Duration.from_seconds(html.size / slowest_bytes_per_second),
  }

  _ = @call("upload the book", "/files/{book.digest}", request)
}

data NewDraft is Json { reference: Text, job: Job }

// This isn't retried. If the reply is lost, the next run finds the draft in the list.
pub fn Printer.draft(self, household: Str, job: Job) {
  claim before Printer.call(_, _, _, request, _) {
    request.body is :json(sent) and sent == json.encode(NewDraft { reference: household, job })
  }

  body = json.encode(NewDraft { reference: household, job })
  _ = @call("draft an order", "/projects/{@project}/orders", web.Request {
    method: "POST",
    body: :json(body),
  })
}

const repeatable_post = web.Request { method: "POST", effect: :repeatable }

// Sends a draft to be printed. This is the only call that costs money.
pub fn Printer.confirm(self, order: Order) {
  _ = @call("confirm order {order.id}", "/orders/{order.id}/confirm", repeatable_post)
}

// Only asks. The list shows whether the order was canceled, or whether it was too late, as a 409
// says.
pub fn Printer.cancel(self, order: Order) {
  _ = @call("cancel order {order.id}", "/orders/{order.id}/cancel", repeatable_post, also: 409)
}
