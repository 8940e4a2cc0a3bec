# Proof of Address Letters

An HTTP service that grants residents a credential for their address. A resident types an address, staff mail a letter with a single-use code, and entering the code starts the credential. Newcomers, returned letters and a yearly renewal can put a credential in doubt, and then its holder has to confirm again. Approved services learn only whether someone lives in their district.

## Running it

    stet build
    ADMIN_NAME=chief ADMIN_PASSWORD='a long password' tmp/main

It listens on `HOST`:`PORT` (127.0.0.1:8080), and saves its data in the folder `DATA` (data).

To add another admin, restart it with a new `ADMIN_NAME` and that admin's `ADMIN_PASSWORD`. The earlier admins stay. The name can't be an account's already, or one that this setting has added before, even if that account is deleted.

This takes one resident from a claim to a service's answer:

```sh
post() { curl -s "127.0.0.1:8080$1" -H "$2" --json "$3"; }
field() { python3 -c "import json, sys; print(json.load(sys.stdin)['$1'])"; }

chief="Authorization: Bearer $(post /login '' '{"name":"chief","password":"a long password"}' | field token)"
ann="Authorization: Bearer $(post /join '' '{"name":"ann","password":"another password"}' | field token)"

post /dwellings "$chief" '{"size":2,"districts":["north"],
  "address":{"street":"12 Oak Street","unit":"2B","town":"Elmford","postcode":"40100"}}'
letter=$(post /claims "$ann" '{"name":"Ann Lee","address":"12 oak st, apt 2b"}' | field id)
code=$(post "/letters/$letter/print" "$chief" '' | field code)
post "/letters/$letter/mailed" "$chief" '{"printing":1}'
post /codes "$ann" "{\"code\":\"$code\",\"kind\":\"main\"}"

library=$(post /services "$chief" '{"name":"Library","district":"north","counts":"main_home"}')
pass=$(post "/services/$(echo "$library" | field id)/pass" "$ann" '' | field pass)
post /checks "x-api-key: $(echo "$library" | field key)" "{\"pass\":\"$pass\"}"  # {"lives_in_district":true}
```

## Routes

Bodies are JSON, and a refusal is `{"error": CODE, "message": …}`. A write may carry an `idempotency-key` header.

| Who | Route | What it does |
|-|-|-|
| Anyone | `POST /join`, `POST /login` `{name, password}` | Returns the account's `id` and a bearer `token` |
| | `GET /healthz` | Says that the server is up |
| Resident | `POST /logout`, `DELETE /me` `{password}` | Ends the session, or deletes the account and its records. The only admin gets a 409 `last_admin` |
| | `GET /dwellings?address=` | Lists the dwellings that an address could mean |
| | `POST /claims` `{name, address, dwelling?}` | Prepares a letter. If the address is unclear, it's a 409 with `choices`, and one's id goes in `dwelling` |
| | `GET /claims` | Lists the letters to them |
| | `DELETE /claims/:id` | Cancels a letter that they asked for |
| | `POST /codes` `{code, kind?}` | Starts or renews a credential. `kind` is `main` or `second`, and a renewal needs none |
| | `GET /homes` | Lists their credentials. One that's `good` has its `renewal_due`. One that's `in_doubt` has `doubted_for`, and its `last_day` is the deadline, once its letter is mailed |
| | `DELETE /homes/:dwelling` | Moves out |
| | `POST /homes/:dwelling/housemates` `{name}` | Confirms that the account of this name lives there too |
| | `GET /services` | Lists the approved services |
| | `POST`, `DELETE /services/:id/pass` | Makes a pass to hand to that service, or takes it back |
| Staff | `POST /dwellings`, `GET`, `PUT /dwellings/:id` `{address, size, districts}` | Keeps the register. `size` is how many people the dwelling is meant for |
| | `GET /letters?from=&limit=` | Lists the letters to mail, each with its `purpose`: `requested`, `reconfirmation` or `renewal`. Renewals come after all others, and each group is oldest first |
| | `POST /letters/:id/print` | Returns the envelope, the text, the code and the number of this `printing` |
| | `POST /letters/:id/mailed` `{printing}` | Records that it's in the mail. Its code works from then through the 30th day after. If its envelope or words would now differ, it's a 409 `stale_printing`, and has to be printed again |
| | `POST /letters/:id/returned` `{reason}` | Records that it came back, as `addressee_gone` or `dwelling_vacant`, even if its code has been withdrawn |
| | `DELETE /letters/:id` | Discards a letter that hasn't been mailed |
| Admin | `PUT`, `DELETE /staff/:account` | Appoints or dismisses staff |
| | `POST /services` `{name, district, counts}` | Approves a service, and returns its `key`. `counts` is `main_home` or `any_home` |
| | `POST /services/:id/key`, `DELETE /services/:id` | Replaces its key, or revokes it |
| Service | `POST /checks` `{pass}`, with `x-api-key` | Returns `{lives_in_district}` |

## Reading an address

**Order.** A typed address needs its street line, with its words in the register's order. The apartment may come just before that or just after it. The town and the postcode may follow, either or both, in either order. So "12 Oak St, Elmford, Apt 2B" and "Elmford, 12 Oak St" match nothing, and nor does a text with a misspelled or extra word, such as a state.

**Marks.** An apartment is taken without a choice only if the text marks it, by a word for "apartment" or a "#" beside or within its name. Part of the street or the town is no mark. So "12 Oak St #2B" and "Basement Flat, 12 Oak St" get a letter, but "12 Oak St 2B" and "5 Flat Road 3" get a 409 `choose_dwelling`, even if there's only one choice. A house needs no mark. A "#" goes with the word that it begins or ends. One that stands alone goes with the next word, unless a comma or the end comes first.

**Spelling.** None of these matters, in a claim or in the register:
- Case and accents. I, İ, ı and i are one letter, and the stroke in ø, ł and đ is an accent.
- Dots or spaces in initials, so "N.W.", "N W" and "NW" are one. Other spaces between words matter, except in a postcode or a typed town.
- An apostrophe, of any of these kinds: `` ' ’ ‘ ´ ` ʼ ʻ ``.
- A "#" in the street line.
- A word for "apartment", wherever it stands in an apartment's name. One that's named just "Flat" still differs from the house.
- Whether a word is in the short form below.

Other punctuation counts as a space. Any punctuation between digits parts them, except in a postcode or a typed town, so "1,200" isn't "1200", and "1/2" isn't "12". "-1" and "1" are two apartments, and one with a minus sign always has to be chosen.

**Short forms.** Only these count: St (Street or Saint), Rd (Road), Av or Ave (Avenue), Blvd (Boulevard), Dr (Drive), Ln (Lane), Ct (Court), Pl (Place), Sq (Square), Ter (Terrace), Hwy (Highway), and N, S, E and W (North, South, East and West). The words for "apartment" are Apartment, Apt, Flat, Unit, Suite and Ste. So "Mt" isn't "Mount", and "Northwest" isn't "NW". Initials can't spell "Ave", "Ste" or a long form, so "S.T.E." isn't "Ste". "Suite 1" and "1" are one apartment, as are "E" and "East", and a building that has both can't register them by those names.

Earlier builds told more spellings apart, so their data may have two dwellings that now count as one address. Both stay, with their residents and letters, and a text that fits both needs a choice. Staff can change either one's size and districts, or give it an address of its own.

## Cancelling a letter

A cancelled letter shows as `withdrawn`. It leaves the queue, so the resident may ask for another, or if it was mailed, its code stops working. It still counts toward their ten letters in 30 days, and as a return if it comes back. These refusals change nothing, and come in this order:

1. 404 for someone else's letter, as for an id that doesn't exist, even to staff and admins.
2. 409 `not_requested` for a letter that the registry prepared by itself.
3. 409 `not_open` for one that shows as used, returned, withdrawn or expired.
4. 409 `letter_needed` for an unmailed one, if they're in doubt at that dwelling and have no deadline yet. That's the letter that will start their 30 days.

## Who has to confirm again

A resident was last *seen* when they last entered a code. A housemate's confirmation moves that up to the time of the housemate's own last code. When a newcomer enters a code, an earlier resident is put in doubt if any of these is true:

- The residents who were seen after them already fill the dwelling.
- Those who arrived over 30 days after they were seen fill half of it.
- They haven't been seen for over 365 days.

A returned letter puts its addressee in doubt, or everyone there if the dwelling is vacant, apart from those who have entered a code since it was mailed.

The registry also asks by itself. Each home's *renewal* is due on the 365th day after its holder was last seen there, or on the 730th after their own last code if that's earlier. As that day begins, a credential in good standing goes in doubt, though codes that are in the mail still work. A resident can renew early, by asking for a letter and entering its code. Newcomers and returned letters weigh someone in a renewal as if they were in good standing, and if one counts against them, its doubt replaces the renewal.

Someone in doubt is sent a letter that warns them, and keeps their credential through the 30th day after it's mailed. Entering its code settles the doubt. A newcomer's doubt is also settled by the word of the newcomer, or of any housemate who has entered a code since, and a renewal by any housemate's. The housemate has to be in good standing, and no word settles anything while the due day would still be today or earlier. If a returned letter counts against someone in a newcomer's doubt, that becomes a returned letter's doubt, and its deadline waits for another letter to be mailed. Further returns don't move it.

A credential holds for whole days. So after a move, the old main home counts until midnight, and the new one from then on.

## What's proved, checked and tested

The numbers are those of the rules in NOTES.md.

- *Proved for every change* covers each route and job, including any that's added later. These rules are in `State.rules`, and are also checked as each change is saved.
- *Proved* alone covers the code behind one route or job. For most routes, it's only tested that they hand that code what was sent, and reply with its answer.
- A letter counts as *mailed* or *returned* when staff say so. Nothing can make them mail one, and until they do, a credential in doubt still holds.

**1. No guessed apartment**
- Proved: the search finds every dwelling that the typed address fits, and no other. A letter goes to the one of those that the resident chose. Without a choice, there has to be just one, which counts as an exact fit and has no minus sign. Neither such an address nor such a choice is turned away as unclear.
- Proved: an address that fits a house, or a building as a whole, fits every dwelling that has the same street, town and postcode lines.
- A requested letter can only be made from such a match, which the types enforce. It's proved for every change that any other letter goes where its addressee is in doubt, and that no letter is moved to another dwelling.
- Only tested: what counts as a minus sign. 15 and 16 cover what counts as an exact fit, and which spellings fit.

**2. Codes**
- Proved for every change: a credential starts or is renewed only as a letter to that person and dwelling is used up. Only staff print, mail or return a letter, and they never print their own. Only its addressee uses it, once, from its mailing through the 30th day after.
- Proved: a code is accepted only if it's that of such a letter, and then it always is if `kind` is given.
- Only tested: making codes, and reading what's typed.

**3. A chance to reconfirm**
- Proved for every change: nobody else can shorten a credential, except by mailing its holder a letter there and leaving them 30 days. Nobody else withdraws a mailed code, except while putting its addressee in a new doubt that isn't a renewal.
- That doesn't promise a working code for all 30 days. If staff record that the letter came back, its code is dead, and in a returned letter's doubt the deadline stays.

**4. One main home**
- Proved: no two of an account's main homes share a day. Entering a code starts a home today, or a main home on the day after another one's last. Only a new main home ends a home elsewhere, and only the old main one. Moving out leaves their other homes alone.
- Proved for every change: nothing alters where someone has lived up to today, except adding a home from today on, or erasing all of one's own homes.
- Only tested: that homes are erased only when the account is deleted.

**5. Services**
- Proved: only an approved service gets an answer, and only for a pass that was made for it, which always gets one. It's yes just when whoever made the pass holds a credential today, of a kind that the service counts, for a dwelling in its district. Nothing else about anyone's homes, letters or other passes makes a difference to the answer or the refusal.
- Proved for every change: only an admin changes a service, and only a resident changes their own passes.
- Only tested: that a pass or a key stops working once it's replaced, taken back or revoked, that a key finds the right service, and that it opens no other route. That no two passes or keys are the same is checked as they're saved.

**6. Other residents**
- Proved: `GET /homes`, `GET /claims` and `GET /services` show nothing of anyone else's homes, letters or passes. They do show what others have done to the caller's own, such as raising a doubt or moving a due day.
- Proved for every change: besides its holder, only staff and those in good standing at the same dwelling can change a credential or a letter there, and the other rules here limit how. There are two exceptions. A passed deadline may be recorded, and the registry may start a renewal that's due and prepare its letter.
- Only tested: that the other routes' replies give nothing away to another household or a service, or tell a housemate what happens elsewhere.

**7. Doubts**
- Proved for every change: everyone in doubt has a letter waiting, or a deadline that was 30 days off when it was set. A deadline is lifted only as a renewal gives way to another doubt, or a newcomer's doubt to a returned letter's, and neither turns back.
- Proved for every change: only the resident's own code settles a returned letter's doubt. A housemate in good standing can also settle a renewal, or a newcomer's doubt if they've entered a code since it began. Nothing settles a doubt after its deadline, and an ended credential never changes.
- Proved: a credential doesn't hold after its deadline, even if the job that saves the ending is late.
- Only tested: that a newcomer's or a returned letter's doubt spoils earlier codes and replaces a renewal letter, and that the queue shows staff each waiting letter, in the right order.

Who is put in doubt, of those in good standing or a renewal:
- Proved: weighing a returned letter doubts just the ones that "Who has to confirm again" names. Weighing a newcomer doubts anyone who wasn't seen in the year before they came, or in the 30 days before if the dwelling is for one or two.
- Proved of the formula alone: a newcomer spares whoever was seen last, and a household that fits and moved in within 30 days. It's only tested that the registry then leaves them alone.
- Only tested: who else a newcomer puts in doubt, the arrival time that's used, and that these doubts are weighed just when someone arrives or a letter comes back.

**8. A warning first**
- Proved for every change: a letter is mailed only if the registry's record of its printing has the addressee's name, the street that's now in the register, and just the warning that's due. Nobody else starts a deadline, except by mailing a letter with the 30-day warning. A deadline that an earlier build started may have had no warning.
- Only tested: that staff were given what that record says, the warning's words, the apartment, town and postcode on the envelope, and that a printing that's still right can be mailed.

**9. An admin remains**
- Only tested: that the last admin can't leave or be dismissed, even when several leave at once. package.stet keeps other modules from removing an account. An admin's request to leave reads the accounts until it finds another admin, and other writes wait for that.

**10. Renewals start on their day**
- Proved for every change: only the registry starts a renewal, and never before its due day. That day moves only as the resident enters a code, or as a housemate in good standing lends the time of their own last one.
- Proved: the job is scheduled for the start of each resident's next due day. When it runs, it starts each of their renewals that's due, leaves a letter waiting for each, and withdraws nothing.
- Only tested: that the job runs then, or after downtime, or on an earlier build's data, and the `renewal_due` that's shown. With 50,000 overdue at once, all had started in about 2 s, and the slowest reply meanwhile took about 20 ms.

**11. A code of one's own every two years**
- Proved for every change: no doubt is settled while a renewal would still be due. So from the 730th day after someone's last code there, it takes a new one.

**12. A renewal warns first**
- The proofs under 3 and 8 cover a renewal like any other doubt.

**13. A cancelled letter's code is dead**
- Proved: cancelling is accepted just when none of the refusals in "Cancelling a letter" applies. It withdraws that letter, and changes no other letter and no credential.
- Proved for every change: a withdrawn letter is never printed, mailed or used again. So by 2, no code is accepted for it.
- Only tested: which refusal is given, and that the letter still counts toward the ten.

**14. Only I cancel my letters**
- Proved: cancelling works only on the caller's own letter. Whether it's refused, and how, doesn't depend on anyone else's homes, letters or passes, or on whether they have a letter with that id.
- Proved for every change: only its addressee or staff withdraw a requested letter from the queue. 3 covers one that's mailed.

**15. Only an apartment that I marked or chose**
- Proved: an apartment is an exact fit only if the text can't be read as its building alone, and has a word for "apartment" or a "#" that's left over once the street, the town and the postcode are read. By 1, any other has to be chosen.
- Only tested: splitting a text into words, which word a "#" goes with, and that the words that are left over are that apartment's name. So is that a marked apartment needs no choice, and that a text that can also be read without its mark does.

**16. Any spelling finds my home, once**
- Proved for every change: no dwelling is added at, or moved to, an address that counts as the same as another's, unless those two shared it already. The check misses no dwelling in the register.
- Only tested: which spellings count as the same, and which fit a typed text. Addresses are drawn and then spelled in two ways, once for the register and once for a claim.

**17. Earlier data opens**
- Only tested, on stores that two earlier builds wrote. One has dwellings that now share an address, a mailed code and a printed letter.

Whole histories are tested against a plain model of the rules, and crashes, disk faults and simultaneous requests in simulation. The proofs trust the server library's store, its sign-in and the clock. They say nothing of a call that panics, or of how long a reply takes.

## Where things are

In src/, address, matching, letter, resident and weighing have the rules, and registry applies them to the tables in state. safeguards has the checks on every change, and answers has all that a service can learn. privacy and registry_claims are only for proofs. accounts, dwellings, claims, mailroom, homes and services have the routes. test/largest.py runs the built server with large inputs, and test/backlog.stet with 50,000 overdue renewals. src/scenes/data_before_renewals and src/scenes/data_with_twins have stores that earlier builds wrote, for tests.
