// The routes by which staff print and mail letters.
import json { Json }
import server/http { Request, Response, Staff }
import server/verbs { Verbs }
import ./address { Address }
import ./codes
import ./days
import ./letter { days_to_answer, Letter, Purpose, Warning }
import ./registry
import ./state { database }

pub fn add_routes(edit router: http.Router<Text>) {
  router.read("GET /letters", queue)
  router.write("POST /letters/:id/print", print)
  router.write("POST /letters/:id/mailed", mark_mailed)
  router.write("POST /letters/:id/returned", mark_returned)
  router.write("DELETE /letters/:id", discard)
}

type PageSize = Int where 1 <= it <= 200
data Wanted is http.Query { from: Text = "", limit: PageSize = 50 }

data Queued is Json {
  id: Text,
  name: Text,
  address: Address,
  purpose: Purpose,
  prepared_at: Moment,
  printings: Int,
}

data Queue is Json { letters: List<Queued>, next: Text? }

// Lists the letters that haven't been mailed. Renewals come after all others, and each group is
// oldest first.
fn queue(_: Staff<Text>, request: Request, wanted: Wanted) -> Queue {
  database.read(request, state => {
    page = state.letters.all_by(it => it.unmailed).page(wanted.from, wanted.limit, (id, letter) => {
      Queued {
        id,
        name: letter.addressee,
        address: state.dwelling(letter.dwelling).address,
        purpose: letter.purpose,
        prepared_at: letter.prepared_at,
        printings: letter.times_printed,
      }
    })

    Queue { letters: page.items, next: page.next }
  })
}

data Printed is Json { printing: Int, envelope: List<Text>, text: Text, code: Text }

// This is the only time that the code is shown.
fn print(caller: Staff<Text>, request: Request, id: Str) -> Response {
  database.write(request, caller, (state, tx) => {
    code = codes.generate()
    (letter, page) = registry.print(edit state, tx, id, codes.hash(code))
    tx.mark_response_secret()
    http.json_of(200, Printed {
      printing: letter.times_printed,
      envelope: page.envelope,
      text: wording(id, letter, page.warning, code),
      code,
    })
  })
}

// The reference lets staff find a letter that comes back. Others may open it, so a warning gives no
// cause.
fn wording(id: Str, letter: Letter, warning: Warning?, code: Str) -> Text {
  in_time = match warning {
    some(:deadline(day)) => "by {days.date(day)}"
    some(:counted_from_postmark) | none => "within {days_to_answer} days of the postmark"
  }

  warning_paragraph = if warning is none {
    ""
  } else {
    "Your credential for this address will end unless you enter this code {in_time}.\n\n"
  }

  """
    Dear {letter.addressee},

    {warning_paragraph}To confirm that you live at this address, sign in to the address registry and
    enter this code {in_time}. It works once, and only for you.

        {code}

    If the person named here doesn't live at this address, please return the letter.

    Reference {id}, printing {letter.times_printed}
    """
}

data Mailed is Json { printing: Int }

fn mark_mailed(caller: Staff<Text>, request: Request, id: Str, form: Mailed) -> Response {
  database.write(request, caller, (state, tx) => {
    registry.mark_mailed(edit state, id, form.printing, tx.now)
    http.empty(204)
  })
}

data Returned is Json { reason: registry.ReturnReason }

fn mark_returned(caller: Staff<Text>, request: Request, id: Str, form: Returned) -> Response {
  database.write(request, caller, (state, tx) => {
    registry.mark_returned(edit state, edit tx, id, form.reason)
    http.empty(204)
  })
}

fn discard(caller: Staff<Text>, request: Request, id: Str) -> Response {
  database.write(request, caller, (state, tx) => {
    registry.discard(edit state, id, tx.now)
    http.empty(204)
  })
}
