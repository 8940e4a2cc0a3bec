# Proof of Address Letters

This HTTP service lets a local service, such as a library, find out whether someone lives in its district, and nothing more. A resident types their address, staff mail a letter there with a single-use code, and entering the code starts a *credential* for that home. A newcomer, a returned letter or a yearly renewal can put a credential *in doubt*, and then its holder has to confirm again.

## Running it

    stet build
    ADMIN_NAME=chief ADMIN_PASSWORD='a long password' tmp/main

It listens on `HOST`:`PORT` (127.0.0.1:8080), and saves its data in the folder `DATA` (data). To add another admin, restart it with a new `ADMIN_NAME` and that admin's `ADMIN_PASSWORD`.

This takes one resident from a claim to a service's answer:

```sh
post() { curl -s "127.0.0.1:8080$1" -H "$2" --json "$3"; }
field() { python3 -c "import json, sys; print(json.load(sys.stdin)['$1'])"; }

chief="Authorization: Bearer $(post /login '' '{"name":"chief","password":"a long password"}' | field token)"
ann="Authorization: Bearer $(post /join '' '{"name":"ann","password":"another password"}' | field token)"

post /dwellings "$chief" '{"size":2,"districts":["north"],
  "address":{"street":"12 Oak Street","unit":"2B","town":"Elmford","postcode":"40100"}}'
letter=$(post /claims "$ann" '{"name":"Ann Lee","address":"12 oak st, apt 2b"}' | field id)
code=$(post "/letters/$letter/print" "$chief" '' | field code)
post "/letters/$letter/mailed" "$chief" '{"printing":1}'
post /codes "$ann" "{\"code\":\"$code\",\"kind\":\"main\"}"

library=$(post /services "$chief" '{"name":"Library","district":"north","counts":"main_home"}')
pass=$(post "/services/$(echo "$library" | field id)/pass" "$ann" '' | field pass)
post /checks "x-api-key: $(echo "$library" | field key)" "{\"pass\":\"$pass\"}"  # {"lives_in_district":true}
```

## Routes

Bodies are JSON, and a refusal is `{"error": CODE, "message": …}`. A write may carry an `idempotency-key` header.

| Who | Route | What it does |
|-|-|-|
| Anyone | `POST /join`, `POST /login` `{name, password}` | Returns the account's `id` and a bearer `token` |
| | `GET /healthz` | Says that the server is up |
| Resident | `POST /logout`, `DELETE /me` `{password}` | Ends the session, or deletes the account and its records. The only admin gets a 409 `last_admin` |
| | `GET /dwellings?address=` | Lists the dwellings that an address could mean |
| | `POST /claims` `{name, address, dwelling?}` | Prepares a letter. If the address is unclear, it's a 409 with `choices`, and one's id goes in `dwelling` |
| | `GET /claims` | Lists the letters to them |
| | `DELETE /claims/:id` | Cancels a letter that they asked for, which then shows as `withdrawn` |
| | `POST /codes` `{code, kind?}` | Starts or renews a credential. `kind` is `main` or `second`, and a renewal needs none |
| | `GET /homes` | Lists their credentials. One that's `good` has its `renewal_due`. One that's `in_doubt` has `doubted_for`, and its `last_day` is the deadline, once its letter is mailed |
| | `DELETE /homes/:dwelling` | Moves out |
| | `POST /homes/:dwelling/housemates` `{name}` | Confirms that the account of this name lives there too |
| | `GET /services` | Lists the approved services |
| | `POST`, `DELETE /services/:id/pass` | Makes a pass to hand to that service, or takes it back |
| Staff | `POST /dwellings`, `GET`, `PUT /dwellings/:id` `{address, size, districts}` | Keeps the register. `size` is how many people the dwelling is meant for |
| | `GET /letters?from=&limit=` | Lists the letters to mail, each with its `purpose`: `requested`, `reconfirmation` or `renewal`. Renewals come after all others, and each group is oldest first |
| | `POST /letters/:id/print` | Returns the envelope, the text, the code and the number of this `printing` |
| | `POST /letters/:id/mailed` `{printing}` | Records that it's in the mail. Its code works from then through the 30th day after. If its envelope or words would now differ, it's a 409 `stale_printing`, and has to be printed again |
| | `POST /letters/:id/returned` `{reason}` | Records that it came back, as `addressee_gone` or `dwelling_vacant`, even if its code has been withdrawn |
| | `DELETE /letters/:id` | Discards a letter that hasn't been mailed |
| Admin | `PUT`, `DELETE /staff/:account` | Appoints or dismisses staff |
| | `POST /services` `{name, district, counts}` | Approves a service, and returns its `key`. `counts` is `main_home` or `any_home` |
| | `POST /services/:id/key`, `DELETE /services/:id` | Replaces its key, or revokes it |
| Service | `POST /checks` `{pass}`, with `x-api-key` | Returns `{lives_in_district}` |

## Reading an address

**Length.** A line of an address or a name has at most 100 characters, and a typed address has at most 500.

**Order.** A typed address needs its street line, with its words in the register's order. The apartment may come just before that or just after it. The town and the postcode may follow, either or both, in either order. So "12 Oak St, Elmford, Apt 2B" and "Elmford, 12 Oak St" match nothing, and nor does a text with a misspelled or extra word, such as a state.

**Marks.** An apartment is taken without a choice only if the text marks it, by a word for "apartment" or a "#" beside or within its name. Part of the street or the town is no mark. So "12 Oak St #2B" and "Basement Flat, 12 Oak St" get a letter, but "12 Oak St 2B" and "5 Flat Road 3" get a 409 `choose_dwelling`, even if there's only one choice. A house needs no mark. A "#" goes with the word that it begins or ends. One that stands alone goes with the next word, unless a comma or the end comes first.

**Spelling.** None of these matters, in a claim or in the register:
- Case and accents. I, İ, ı and i are one letter, and the stroke in ø, ł and đ is an accent.
- Dots or spaces in initials, so "N.W.", "N W" and "NW" are one. Other spaces between words matter, except in a postcode or a typed town.
- An apostrophe, of any of these kinds: `` ' ’ ‘ ´ ` ʼ ʻ ``.
- A "#" in the street line.
- A word for "apartment", wherever it stands in an apartment's name. One that's named just "Flat" still differs from the house.
- Whether a word is in the short form below.

Other punctuation counts as a space. Any punctuation between digits parts them, except in a postcode or a typed town, so "1,200" isn't "1200", and "1/2" isn't "12". "-1" and "1" are two apartments, and one with a minus sign always has to be chosen.

**Short forms.** Only these count: St (Street or Saint), Rd (Road), Av or Ave (Avenue), Blvd (Boulevard), Dr (Drive), Ln (Lane), Ct (Court), Pl (Place), Sq (Square), Ter (Terrace), Hwy (Highway), and N, S, E and W (North, South, East and West). The words for "apartment" are Apartment, Apt, Flat, Unit, Suite and Ste. So "Mt" isn't "Mount", and "Northwest" isn't "NW". Initials can't spell "Ave", "Ste" or a long form, so "S.T.E." isn't "Ste". "Suite 1" and "1" are one apartment, as are "E" and "East", and a building that has both can't register them by those names.

Earlier builds told more spellings apart, so their data may have two dwellings that now count as one address. Both stay, with their residents and letters, and a text that fits both needs a choice. Staff can change either one's size and districts, or give it an address of its own.

## Who has to confirm again

A resident was last *seen* when they last entered a code. A housemate's confirmation, or *word*, moves that up to the time of the housemate's own last code. Three things put a credential in doubt:

- **A newcomer enters a code.** An earlier resident is put in doubt if those who were seen after them already fill the dwelling, if those who arrived over 30 days after they were seen fill half of it, or if they haven't been seen for over 365 days.
- **A letter comes back.** That puts its addressee in doubt, or everyone there if the dwelling is vacant, apart from those who have entered a code since it was mailed.
- **A renewal falls due.** That happens on the 365th day after the resident was last seen there, or on the 730th after their own last code if that's earlier.

Someone in doubt is sent a letter that warns them, and keeps their credential through the 30th day after it's mailed. Entering its code settles the doubt. The word of a housemate in good standing also settles a renewal, or a newcomer's doubt if that housemate is the newcomer or has entered a code since. No word settles anything while a renewal would still be due. NOTES.md has the finer rules.

## What's proved and what's only tested

`stet prove --thorough` checks the proofs, and `stet test --thorough --scripts` runs the tests.

Each item in the lists below is proved. One with a † is proved for every route and job, including any that's added later, and is also checked as each change is saved. The others are proved of the code behind one route or job. For most routes, it's only tested that they hand that code what was sent, and reply with its answer.

The proofs trust the server library's store, its sign-in and the clock, and say nothing of a call that panics or of how long a reply takes. A letter counts as mailed or returned when staff say so. Whole histories are tested against a plain model, and crashes, disk faults and simultaneous requests are tested in simulation.

### Addresses

- The search finds every dwelling that a typed address fits, and no other. A text that fits a house, or a building as a whole, fits every dwelling with the same street, town and postcode lines.
- A requested letter goes to the one of those that the resident chose. Without a choice, there has to be just one, which fits exactly and has no minus sign. Neither such an address nor such a choice is refused as unclear.
- An apartment fits exactly only if the text has a mark that's left over once the street, the town and the postcode are read.
- No dwelling is given an address that counts as the same as another's, unless those two shared it already. †

How a text is read is only tested. That covers its words, "#" and minus signs, which spellings count as the same or fit an address, and just when a marked apartment needs no choice.

### Letters and codes

- A credential starts or is renewed only as a letter to that person and dwelling is used up. Only its addressee uses it, once, from its mailing through the 30th day after. †
- A code is accepted only if it's that of such a letter, and then it always is if `kind` is given.
- Only staff print, mail or return a letter, and they never print their own. A withdrawn letter is never printed, mailed or used. †
- A letter that nobody asked for goes only where its addressee is in doubt, and no letter moves to another dwelling. †
- A letter is mailed only if the record of its printing has the addressee's name, the street that's now in the register, and just the warning that's due. †
- A resident can cancel just the open letters that they asked for, except an unmailed one that their doubt needs for its deadline. That withdraws the letter, and changes no other letter and no credential.

Making and reading codes is only tested. So are the queue, a letter's words, the rest of its envelope, that staff are given what the record says, that a printing that's still right can be mailed, which refusal cancelling gives, and the limit of ten letters in 30 days.

### Doubts and renewals

- Nobody else can shorten a credential, except by mailing its holder a warning there and leaving them 30 days. Nobody else withdraws a mailed code, except while raising a new doubt that isn't a renewal. †
- Everyone in doubt has a letter waiting, or a deadline that was 30 days off when it was set. A deadline is lifted only as a renewal gives way to another doubt, or a newcomer's doubt to a returned letter's, and neither turns back. †
- Only a code or a word settles a doubt, as described above, and never after its deadline. †
- Only the registry starts a renewal, and never before its due day, which only a code or a word moves. †
- The renewal job is scheduled for each resident's next due day. When it runs, it starts each renewal that's due, leaves a letter waiting and withdraws nothing.
- Of those in good standing or a renewal, a returned letter doubts just the ones described above. A newcomer doubts any who weren't seen in the year before, or in the 30 days before if the dwelling is for one or two.

It's only tested whom else a newcomer doubts or spares, which arrival time is used, and that doubts are weighed just when someone arrives or a letter comes back. It's also only tested that such a doubt withdraws earlier codes and replaces a renewal letter, that the job runs on time or after an outage, and that `renewal_due` is right. Nothing promises a working code for all 30 days, since a letter that comes back has a dead one. A deadline that an earlier build started may have had no warning.

### Homes

- No two of an account's main homes share a day. A code starts a home today, or a main home on the day after another one's last.
- A code ends a home elsewhere only if it's for a new main home, and then only the old main one. Moving out leaves other homes alone.
- A credential doesn't hold after its deadline, even if the job that saves the ending is late.
- An ended credential never changes. Nothing alters where someone has lived up to today, except adding a home from today on, or erasing all of one's own homes. †

It's only tested that homes are erased only when the account is deleted.

### Privacy and services

- A service gets an answer just when it's approved and the pass was made for it. The answer is yes just when whoever made the pass holds a credential today, of a kind that the service counts, in its district. Nothing else about anyone's homes, letters or other passes affects the reply.
- `GET /homes`, `GET /claims`, `GET /services` and a refusal to cancel show nothing of anyone else's homes, letters or passes. They do show what others have done to the caller's own.
- Only its holder, staff and those in good standing at the same dwelling can change a credential or a letter, except that a passed deadline may be recorded and the registry may start a renewal. Only its addressee or staff withdraw a requested letter from the queue. †
- Only an admin changes a service, and only a resident changes their own passes. †

It's only tested that the other routes give nothing away to a service or another household, or tell a housemate what happens elsewhere. It's also only tested that a key finds the right service and opens no other route, and that a pass or a key stops working once it's replaced, taken back or revoked. That no two are the same is checked as they're saved.

### Admins and earlier data

Nothing here is proved. It's tested that the last admin can't leave or be dismissed, even when several leave at once, and that the stores of two earlier builds open.

## Where things are

| Path | What's there |
|-|-|
| src/main.stet | Starts the server |
| src/accounts, dwellings, claims, mailroom, homes, services | The routes |
| src/registry | Each step in a letter's life, and what it does to the tables |
| src/letter, resident, weighing | A letter, a person's credentials, and who has to confirm again |
| src/address | An address and its envelope |
| src/spelling, sameness, fitting, matching | Reading words, which addresses are the same, what a text fits, and the search |
| src/answers | All that a service can learn |
| src/access, codes, days | Roles, codes and whole days |
| src/state | The tables |
| src/state_rules, safeguards | The rules on every change and their checks, with a list of where each rule in NOTES.md is checked |
| src/privacy, registry_claims | Code that's only for proofs |
| src/*.tests | Each module's tests. registry.tests has the model, and main.tests calls every route |
| src/scenes/ | Tests of the whole server by feature, their helpers, and stores that earlier builds wrote |
| test/ | Scripts that run the built server on large inputs, and on 50,000 overdue renewals |
| proofs/, saved/ | Proofs and saved types that `stet` has recorded |
