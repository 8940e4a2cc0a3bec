# Reviews

## 2027-01-09, at 6b4d850

I read all of the program, and called the built server over HTTP, with its clock moved where days mattered. I tried odd and foreign addresses; strangers and services on other people's routes; repeated writes; a code racing a cancellation; kills and restarts; the last seconds before a renewal and a deadline; returns, cancellations and renewals meeting; a clock set back; paging while mailing; a 10,000-apartment tower; and a 1,500-person hostel. Nothing panicked, was lost or was slow, and I found no bug in cancelling. The bugs are all in reading what's typed.

### Bugs, worst first

**1. A postcode is taken for an apartment, and a letter goes there unchosen.**
- Input: the building's only dwelling in the register is `{"street":"Laugavegur 12","unit":"101","town":"Reykjavík","postcode":"101"}`. A resident claims "Laugavegur 12, 101 Reykjavík", which is the usual way to write the building's address.
- Right answer: 409 `choose_dwelling`, since the text could mean any apartment there. SPEC.md and rule 1 forbid the letter, and NOTES.md says that an apartment that wasn't typed has to be chosen even if it's the only one.
- What it did: 201, with a letter to apartment 101. "Laugavegur 12, Reykjavík" rightly gets the 409, and so does the first text in a building that also has apartment 102.

**2. Punctuation matters, so a right address is refused, and one home can be registered twice.**
- Input: register the house "16 Oak St NW", of size 1, and claim "16 Oak St N.W.". Then register "16 Oak St N.W.", with the same town and postcode. Ann moves in by the first spelling, and then Bob by the second.
- Right answer: 201 for the claim, 409 `duplicate_address` for the second dwelling, and Ann in doubt. NOTES.md says that punctuation doesn't matter, and that no two dwellings have the same address.
- What it did: 422 `unknown_address` for the claim, and 201 for the second dwelling. Ann stayed in good standing after Bob came.
- These also got 422: "7 JFK Blvd" for "7 J.F.K. Boulevard", "9 Elm St, P.H." for apartment "PH", and "5 O‘Brien Rd" (U+2018) or "5 O´Brien Rd" for "5 O'Brien Road".

**3. Case matters in a Turkish address.**
- Input: register "Işık Sokak 3", and claim it in capitals, as "IŞIK SOKAK 3".
- Right answer: 201, since NOTES.md says that case and accents don't matter.
- What it did: 422 `unknown_address`, as it did for "Isik Sokak 3".

**4. A right code is refused if its spaces or hyphens aren't ASCII.**
- Input: a live code whose groups are joined by a no-break space (U+00A0), a full-width space (U+3000), or a hyphen U+2010 or U+2011.
- Right answer: 200, since NOTES.md says that a code ignores spaces and hyphens.
- What it did: 422 `wrong_code`. The same code then worked with plain spaces.

### For the owner to decide

I saw each of these, and each could be what you want.

- **`letter_needed` when cancelling.** Ann asks for a letter with a misspelled name, and a newcomer puts her in doubt before it's mailed. She can't cancel it, though the ticket lists no such refusal, and that letter starts her 30 days. This is NOTES.md's open question.
- **Two newcomers at once.** Two people entered codes for a home of size 1 at the same moment. In 59 of 100 tries neither was put in doubt, though one is if they come one after the other.
- **An admin can't be removed.** Dismissing or demoting one gets 403 `outranked`, even from another admin. So one who leaves on bad terms, or whose password is stolen, keeps the role.
- **The name on an envelope is free text.** "Ann Lee, c/o 99 Elm Road, Ashby 55555" is printed above the real address. If the post followed it, she'd get a credential for a home that isn't hers.
- **A letter that's posted, but cancelled before staff mark it as mailed,** can't be recorded as returned (409 `not_in_mail`), even from a vacant dwelling.
- **Which spellings count.** "Mt", "Cres", "Pkwy" and "Cir" don't match their long forms, nor "Northwest" "NW", though NOTES.md promises common abbreviations. "Sondergade" doesn't match "Søndergade", nor "Dluga" "Długa". Apartments "A" and "Ä" can't both be registered, and a claim for "A" goes to "Ä" if that's the one that is.

You've already accepted NOTES.md's known limits. Of those that I tried, these could hurt someone most:
- A stranger's letter comes back as vacant, and then so does the one warning to Ann. Her credential ends 30 days later, though the registry knows that she never got it.
- A renewal letter that's never mailed leaves services told yes, over five years after the only code.
- A claim for "Apt -1" goes to "1" if only that is registered, and one person with two accounts has two main homes.
