# Notes

## What must always hold
The top of src/state_rules.stet leads from each of these to its checks.

1. **No guessed apartment.** If what I typed could mean several apartments, no letter is sent until I choose one. No letter that I ask for goes to an apartment unless I marked it as one or chose it.
2. **Any spelling.** However I spell my address within README.md's rules, it finds my home, and staff can't register that home again or give its address to another dwelling.
3. **A mailed code.** I get a credential only by entering a code that was mailed to me at that dwelling. A code works once, and never if I've cancelled the letter that it was printed on.
4. **A chance to reconfirm.** Nobody else, and no renewal, can end my credential until a letter that warns me has been mailed, to the address that's on the register then, and I've had 30 days to answer it.
5. **No stuck doubt.** A doubt can't hang or vanish. I have a letter waiting or a deadline, and only my code or a housemate's word settles it.
6. **Renewal on time.** If I'm in good standing on my due day, my renewal starts, and it never starts earlier. Only my code or a housemate's word moves that day. From the 730th day after my own last code there, only a new code of mine puts me back in good standing.
7. **One main home.** I never have two main homes on the same day.
8. **Other residents.** Other residents can't read or change my homes, my letters or my passes, except that someone in good standing at my dwelling can raise and settle my doubts there. Raising one withdraws the codes that were mailed to me there and any unmailed renewal letter, and prepares a letter if no other is waiting. Settling one withdraws the registry's letter if it hasn't been mailed. Only I can cancel my letters, and trying tells nobody else whether they exist, though staff may discard one that hasn't been mailed. The registry itself may start a renewal that's due, and record that a deadline has passed, and nothing else.
9. **Services.** A service learns only whether I live in its district, and only if it's approved and I let it ask.
10. **An admin remains.** Deleting an account never leaves the registry without an admin.
11. **Earlier data.** Starting on an earlier build's data loses no dwelling, credential or mailed code.

## Other rules

### Addresses and the register
- A raised digit or a fraction is a number of its own, so "12²" is read as "12 2", and "12½" as "12 1/2".
- A house with an annex has to be chosen. So does an apartment if the text can also be read without its mark, as "12 Oak St, Flat Rock" can in the town of Flat Rock.
- In the register, a `-` or `−` is a minus sign if it begins the apartment's line or follows a space, and a digit comes straight after it. Any space counts, and a digit of any script, but not a raised one or a fraction. A text that fits an apartment with the sign also fits the one without.
- A "#" in a town or a postcode doesn't tell two dwellings apart in the register.
- No dwelling is ever removed. A new size is first used when the next newcomer arrives.
- Staff may respell one of two dwellings that already share an address, but not to the other's very lines, since nobody could then choose between them.

### Letters and codes
- A resident may ask for ten letters in any 30 days, counting cancelled ones but not the registry's own, and have one waiting for each dwelling.
- Printing a letter again supersedes its earlier code. A correction, or a doubt that begins, changes or ends, can make a printing stale, and so is one from a build that didn't warn. Once it's mailed, a letter keeps its code and its deadline.
- Any letter that's printed for someone in doubt at that dwelling warns them, even one that they asked for. It says "Your credential for this address will end unless you enter this code within 30 days of the postmark." Once they have a deadline, it says "by" and their `last_day` instead, and nothing of 30 days. Others may open it, so it names no cause and nobody else.
- A code or a pass ignores case, every kind of space, hyphen and dash, and the minus sign.
- Entering a code for a dwelling, moving out of it or replacing it as a main home withdraws that person's other letters there. A withdrawn letter that comes back counts like any other.

### Cancelling and discarding
- A cancelled letter leaves the queue, so its resident may ask for another.
- Cancelling has four refusals, which change nothing and come in this order:
  1. 404 for someone else's letter, as for an id that doesn't exist, even to staff and admins.
  2. 409 `not_requested` for one that the registry prepared by itself.
  3. 409 `not_open` for one that shows as used, returned, withdrawn or expired.
  4. 409 `letter_needed` for an unmailed one, if they're in doubt at that dwelling and have no deadline yet. That letter will start their 30 days, so it's mailed even if its name is misspelled.
- Someone in doubt who has a deadline may cancel any open letter that they asked for, even the one that set it, and the deadline stays.
- Staff get 409 `letter_needed` for discarding any letter to someone who's in doubt there, with or without a deadline.

### Doubts
- A returned letter's doubt withdraws and prepares letters as a newcomer's does in rule 8. A housemate's word doesn't settle it, and further returns don't move its deadline, even if its own letter comes back.
- Someone in doubt is told what caused it, but not who. Services are told yes about them.
- Asking for another letter doesn't extend a deadline. After the deadline, its code starts a new credential, as a newcomer's does.
- A second newcomer doesn't add to a doubt. A housemate who has entered a code since the first one can settle it, even if later ones have filled the dwelling.
- If a returned letter counts against someone in a newcomer's doubt, that becomes a returned letter's doubt, and its deadline waits for another letter to be mailed. So a resident may get just one letter after a newcomer comes, if another comes back before it's mailed.
- Someone in doubt can't confirm a housemate. Trying to confirm a name shows a resident whether that account holds a credential for their own dwelling.
- A housemate's word that settles nothing gets 204 and counts toward being seen, and the doubt and its deadline stay.

### Renewals
- A renewal starts as its day begins, and codes that are in the mail go on working. It prepares a letter unless one to them there is already waiting. Someone who's already in doubt gets no renewal on top. A resident can renew early, by asking for a letter and entering its code.
- Newcomers and returned letters weigh someone in a renewal as if they were in good standing. If one counts against them, its doubt replaces the renewal, and its deadline waits for a new mailing.
- A renewal that fell due while the server was stopped starts once it's running, with one letter however late it is. Until it has started, the home shows as good with its past `renewal_due`, but its holder already can't confirm a housemate.

### Homes, passes and admins
- A credential holds for whole days, which end at midnight UTC. So after a move, the old main home counts until midnight, and the new one from then on.
- Changing a home between main and second takes a new letter, and doesn't make its holder a newcomer. Second homes count toward a dwelling's size.
- A resident has one pass for each service. It works until they replace it or take it back, or the service is revoked, which is final.
- Adding an admin by `ADMIN_NAME` keeps the earlier ones. The name can't be an account's already, or one that this setting has added before, even if that account is deleted.

## Known limits

### Addresses
- A typed minus sign is dropped like other punctuation. So if "1" is in the register and "-1" isn't, a claim for "Apt -1" goes to "1".
- A street or a town that isn't registered can pass for a mark, so "12 Main St 3, Flat Rock" goes to apartment 3 in Rock if only that one fits.
- An apartment that's written into a house's street line, as in "12 Oak St #2", isn't found by "12 Oak St Apt 2". Staff should move the 2 to `unit`.
- A text matches nothing if a lone "#" comes before its town with no comma, as in "12 Oak St # Elmford".
- A right address is refused if it has digits of another script, vowel marks or a soft hyphen that the register's doesn't.
- Apartments "A" and "Ä" can't both be registered, and a claim for one goes to the other.
- "La Grange" and "LaGrange" are one town to a claim but two to the register, so a house can be registered in both.
- Two dwellings that an earlier build registered at one address keep their own residents, so a newcomer to one puts nobody at the other in doubt.
- Nothing lists the old dwellings that share an address, so staff have to come across them.

### Letters and the post
- Only staff limit pranks, by discarding letters one at a time. The ten letters are for each account, and one network address may make 600 accounts an hour, so it could bury the letters to people in doubt.
- Someone whose renewal letter is waiting can't ask for another to get ahead in the queue. Their credential holds meanwhile.
- The name on an envelope is free text, so a "c/o" address in it could lead the post to another door.
- Nothing tells the post not to forward a letter, so someone who has left and redirected their mail can answer every warning.
- A letter that's posted, but cancelled before staff mark it as mailed, can't be recorded as returned, even from a vacant dwelling.
- A letter to a mistyped address that comes back vacant puts the corrected address's residents in doubt.
- A return's reason can't be corrected, so a vacant dwelling that's recorded as `addressee_gone` leaves its other residents in good standing.

### Doubts and renewals
- If a letter is never mailed, the doubt waits and the credential holds. A sole staff member can't print their own, so theirs waits until an admin appoints another account.
- If two people enter codes for a home for one at the same moment, neither may be put in doubt.
- A code counts from when it's entered, so one that's 30 days old can put in doubt someone who has moved in since, or start a credential at a dwelling that's since been reported vacant.
- After a housemate's word, `renewal_due` can show the day of that housemate's last code.

### Accounts, staff and services
- One account is one person. A letter shows that someone gets mail at a dwelling, and not who they are, so a person with two accounts can have two main homes.
- A password can't be changed or reset, so a resident can't shut out someone who has learned theirs, or get back an account whose password they forgot.
- A deleted account's rows go a moment after the reply, and until then its passes work. A letter to it that comes back later can't be recorded, even as vacant. The server's log keeps the ids of the dwellings that it left or confirmed a housemate at, and of the services that it gave a pass, so the log needs a retention period.
- Staff are trusted. They see the codes that they print, so one of them could give a second account any address. They can also correct a dwelling's address and districts, which changes what services are told about its residents.
- An admin's request to leave reads the accounts until it finds another admin, and other writes wait for that.
- An admin can't be dismissed, even by another, so one who leaves on bad terms or whose password is stolen keeps the role.
- A service is told about whoever made a pass, and not their name, so a resident could lend theirs to a friend.

### Outages
- An outage uses up a resident's 30 days, so a credential can end while its code couldn't be entered.
- A journal that's cut short after a kill loses its last change with no warning, so a cancelled code could work again.
