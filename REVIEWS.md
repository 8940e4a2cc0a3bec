# Reviews

## 2027-01-09, at 6b4d850

I read all of the program, and called the built server over HTTP, with its clock moved where days mattered. I tried odd and foreign addresses; strangers and services on other people's routes; repeated writes; a code racing a cancellation; kills and restarts; the last seconds before a renewal and a deadline; returns, cancellations and renewals meeting; a clock set back; paging while mailing; a 10,000-apartment tower; and a 1,500-person hostel. Nothing panicked, was lost or was slow, and I found no bug in cancelling. The bugs are all in reading what's typed.

### Bugs, worst first

**1. A postcode is taken for an apartment, and a letter goes there unchosen.**
- Input: the building's only dwelling in the register is `{"street":"Laugavegur 12","unit":"101","town":"Reykjavík","postcode":"101"}`. A resident claims "Laugavegur 12, 101 Reykjavík", which is the usual way to write the building's address.
- Right answer: 409 `choose_dwelling`, since the text could mean any apartment there. SPEC.md and rule 1 forbid the letter, and NOTES.md says that an apartment that wasn't typed has to be chosen even if it's the only one.
- What it did: 201, with a letter to apartment 101. "Laugavegur 12, Reykjavík" rightly gets the 409, and so does the first text in a building that also has apartment 102.

**2. Punctuation matters, so a right address is refused, and one home can be registered twice.**
- Input: register the house "16 Oak St NW", of size 1, and claim "16 Oak St N.W.". Then register "16 Oak St N.W.", with the same town and postcode. Ann moves in by the first spelling, and then Bob by the second.
- Right answer: 201 for the claim, 409 `duplicate_address` for the second dwelling, and Ann in doubt. NOTES.md says that punctuation doesn't matter, and that no two dwellings have the same address.
- What it did: 422 `unknown_address` for the claim, and 201 for the second dwelling. Ann stayed in good standing after Bob came.
- These also got 422: "7 JFK Blvd" for "7 J.F.K. Boulevard", "9 Elm St, P.H." for apartment "PH", and "5 O‘Brien Rd" (U+2018) or "5 O´Brien Rd" for "5 O'Brien Road".

**3. Case matters in a Turkish address.**
- Input: register "Işık Sokak 3", and claim it in capitals, as "IŞIK SOKAK 3".
- Right answer: 201, since NOTES.md says that case and accents don't matter.
- What it did: 422 `unknown_address`, as it did for "Isik Sokak 3".

**4. A right code is refused if its spaces or hyphens aren't ASCII.**
- Input: a live code whose groups are joined by a no-break space (U+00A0), a full-width space (U+3000), or a hyphen U+2010 or U+2011.
- Right answer: 200, since NOTES.md says that a code ignores spaces and hyphens.
- What it did: 422 `wrong_code`. The same code then worked with plain spaces.

### For the owner to decide

I saw each of these, and each could be what you want.

- **`letter_needed` when cancelling.** Ann asks for a letter with a misspelled name, and a newcomer puts her in doubt before it's mailed. She can't cancel it, though the ticket lists no such refusal, and that letter starts her 30 days. This is NOTES.md's open question.
- **Two newcomers at once.** Two people entered codes for a home of size 1 at the same moment. In 59 of 100 tries neither was put in doubt, though one is if they come one after the other.
- **An admin can't be removed.** Dismissing or demoting one gets 403 `outranked`, even from another admin. So one who leaves on bad terms, or whose password is stolen, keeps the role.
- **The name on an envelope is free text.** "Ann Lee, c/o 99 Elm Road, Ashby 55555" is printed above the real address. If the post followed it, she'd get a credential for a home that isn't hers.
- **A letter that's posted, but cancelled before staff mark it as mailed,** can't be recorded as returned (409 `not_in_mail`), even from a vacant dwelling.
- **Which spellings count.** "Mt", "Cres", "Pkwy" and "Cir" don't match their long forms, nor "Northwest" "NW", though NOTES.md promises common abbreviations. "Sondergade" doesn't match "Søndergade", nor "Dluga" "Długa". Apartments "A" and "Ä" can't both be registered, and a claim for "A" goes to "Ä" if that's the one that is.

You've already accepted NOTES.md's known limits. Of those that I tried, these could hurt someone most:
- A stranger's letter comes back as vacant, and then so does the one warning to Ann. Her credential ends 30 days later, though the registry knows that she never got it.
- A renewal letter that's never mailed leaves services told yes, over five years after the only code.
- A claim for "Apt -1" goes to "1" if only that is registered, and one person with two accounts has two main homes.

## 2027-01-09, at 64693e9

The code is the same as above, so those four bugs stand, and I looked elsewhere. On the built server I tried apartments with names; numbers and words that can be read in two ways; malformed bodies, queries and cursors; mixed-up keys and tokens; a kill just after an account is deleted; a correction with a letter in the mail; data from the build at 8e00733; data files that were cut short, missing, linked or in use; a flood that filled its memory; and 12,000 residents in one dwelling, where the last code took 71 ms. With a simulated clock I tried old codes, an outage, and two homes due at once. Nothing panicked or was slow. Both bugs are in addresses.

### Bugs, worst first

**1. A word for "apartment" is ignored only at the start of its name, so one home can be registered twice.**
- Input: at "12 Oak St", register the apartments "Basement" and "Basement Flat", each of size 1. Ann moves in by "Basement, 12 Oak St", and then Bob by "Basement Flat, 12 Oak St".
- Right answer: 409 `duplicate_address` for the second, and Ann in doubt once Bob comes. README.md says that two apartments are one "if their names differ only by a word for 'apartment'".
- What it did: 201 for both, and Ann stayed in good standing. "Building A, Apt 2" and "Building A, 2" were both registered too. "Flat Basement" rightly got the 409.
- Claims miss in the same way. These got 422 `unknown_address`: "Basement Flat" for "Basement", "Ground Floor" for "Ground Floor Flat", and "Building A Apt #2" for "Building A, Apt 2".

**2. Punctuation in a house number matters, and can send a letter to another building.** These are new cases of the rule in the last review's bug 2.
- Input: register the house "1200 Elm St", and apartment "1" at "200 Elm St". Claim "1,200 Elm St".
- Right answer: a letter to 1200 Elm St, or a 409 that offers both, since NOTES.md says that punctuation doesn't matter.
- What it did: 201, with a letter to apartment 1 at 200 Elm St, and no choice.
- A `#` matters too. With the house "Calle 10 #5-23" registered, claiming "Calle 10 5-23" got 422, and registering it got 201. "#12 Oak St" got 422 for the house "12 Oak St".

### For the owner to decide

I saw each of these, and each could be what you want.

- **An address that isn't in the register can be read as an apartment that is.** "12 Main St, East Orange" gets a letter to apartment E at 12 Main St, Orange, with no choice. Likewise "12 Main Street North" goes to apartment N, "10-12 Oak St" to apartment 10, and "Hauptstraße 12a" to apartment A. With the East Orange house registered too, there's a choice.
- **A password can't be changed or reset.** A resident can't shut out someone who has learned theirs, and who can move them out. One who forgets it between yearly renewals has to start a new account, and can't end the old one's main home.
- **A code counts from when it's entered, though it may be 30 days old.** Bob's is mailed on 03-01. Ann moves in on 03-20, in a home for one, and Bob enters his on 03-31. Ann is put in doubt and Bob isn't, even after she reconfirms, so services are told yes about him for a year. A code from before a dwelling was reported vacant also starts a credential in good standing.
- **Nothing tells the post not to forward a letter,** on the envelope or inside. Someone who has left and has their mail redirected could answer every warning.
- **A letter to a wrong address counts against the right one.** Staff mistype 21 Oak St as 27, mail a letter there, and correct it. When it comes back as vacant, the resident of 21 is put in doubt. `GET /claims` shows it as sent to 21.
- **A return's reason can't be corrected.** After `addressee_gone`, `dwelling_vacant` gets 409 `not_in_mail`.
- **An outage uses up the 30 days.** Ann's warning is mailed on 03-01, and the server is down from 03-04 to 04-01. Her credential has ended, and her code is refused.
- **The parts of an address have to come in a certain order,** which NOTES.md doesn't say. "12 Oak St, Elmford, Apt 2B" and "Elmford, 12 Oak St, Apt 2B" get 422, as does a Chinese address in its usual order, "上海市中山路12号501室".
- **More spellings.** "La Grange" and "LaGrange" are one town to a claim, but two to the register, so a house can be in both. These get 422: "Apt. No. 2B" for "2B", "Kapiolani" for "Kapiʻolani", "١٢" for "12", Hebrew or Arabic with vowel marks that the register lacks, and a word with a soft hyphen.
- **A build that takes more spellings for one address won't start on a register that has both.** The build at 8e00733 accepted "12½ Elm St" and "12 1/2 Elm St", and this one exits with 2 on that data. It names the two dwellings and changes nothing, and the old build still runs. Mending the bugs in these reviews could do the same.
- **A journal that's cut short after a kill loses its last change with no warning.** I cut 20 bytes from its last record, which was a cancellation, and that code then worked. It looks like a write that the crash interrupted. Cutting off half of the file stopped the server from starting, as did either cut after a clean stop.
