// The printing service, whose API is set out in PRINTER.md.
import json { Json }
import web
import ./plan { Order }

// `project` is the memoir's id, which keeps its orders apart from others in the same account.
pub type Printer { api: web.Client, project: Text }

pub data BadSetting { message: Text }

// A call that failed. Unless the printer refused it, it may have taken effect, or may yet.
pub data Trouble { message: Text, is_refusal: Bool = false }

pub fn connect(project: Str) -> Printer {
  api = web.from_env(url: "PRINTER_URL", bearer: "PRINTER_TOKEN") catch e {
    fail BadSetting { message: "{e}" }
  }

  Printer { api: web.Client { ..api, timeout: 30s, retry: web.Retry {} }, project }
}

data Explanation is Json { error: Text }

// Fails unless the response is a success, or has the one other status that the caller can handle.
// `purpose` follows "can't" in the message.
fn Printer.call(
  self,
  purpose: Str,
  path: Url,
  request: web.Request,
  also: u16? = none,
) -> web.Response {
  outcome = @api.send(path, request)
  :response(response) = outcome
    else fail Trouble { message: "can't {purpose}: {outcome.describe()}" }
  if response.ok() or response.status == also { return response }

  reason = json.try_decode<Explanation>(response.lossy_text()).map(body => ", {body.error}") else ""
  fail Trouble {
    message: "can't {purpose}: the printer answered {response.status}{reason}",
    is_refusal: 400 <= response.status < 500 and response.status is not 408 | 429,
  }
}

fn read_reply<T: Json + Owned>(response: web.Response) -> T {
  response.parse_json<T>() catch e {
    fail Trouble { message: "can't read the printer's reply: {e.operator_message()}" }
  }
}

data OrderList is Json { orders: List<Order> }

fn Printer.list(self, path: Url) -> List<Order> {
  read_reply<OrderList>(@call("list the orders", path, web.Request {})).orders
}

// Returns every order that this memoir has ever had, oldest first.
pub fn Printer.all_orders(self) -> List<Order> { @list("/projects/{@project}/orders") }
