# Notes

## Open questions
SPEC.md is a brief, so these are decided for now, and the owner may want them otherwise.

- **Who is a person?** One account is one person. A letter shows that someone gets mail at a dwelling, and not who they are, so a person with two accounts can have two main homes. Closing that gap takes an identity check, which SPEC.md doesn't give.
- **When does a day end?** At midnight UTC. A region far from Greenwich may want its own time zone.
- **How long is a fair chance to reconfirm?** 30 days from the day that the letter is mailed. In a returned letter's doubt, those days run even if that letter comes back too. So a resident may get just one letter after a newcomer comes, if another comes back before it's mailed. Each doubt could have a second letter instead.
- **Should a letter warn of the deadline?** Every letter has the same words, so one to someone in doubt doesn't say that their credential will end. A later one says "within 30 days" though the deadline is sooner. A warning would also be read by whoever opens their mail.
- **What if a letter is never mailed?** The doubt waits, and the credential holds. A sole staff member can't print their own, so theirs waits until an admin appoints another account.
- **Who limits pranks?** Only staff, by discarding letters one at a time. The ten letters are for each account, and one network address may make 600 accounts an hour, so it could bury the letters to people in doubt. Those could go first, or each dwelling could have a limit.
- **Does a credential ever run out by itself?** No. Someone who leaves without saying so keeps it until a newcomer or a returned letter puts it in doubt.
- **How far are staff trusted?** They see the codes that they print, so one of them could give a second account any address. They can also correct a dwelling's address and districts, which changes what services are told about its residents. A letter that was printed with the old address still works, and still starts a deadline. A correction could spoil those letters instead.
- **May a housemate affect my home?** Rule 6 says that other residents can't change it, but SPEC.md has newcomers raise doubts and housemates confirm each other. So someone in good standing at my dwelling can do those two things, along with what they do to my letters there.
- **Does a second newcomer add to a doubt?** No. A housemate who has entered a code since the first one can settle it, even if later ones have filled the dwelling. It could take a code since the latest instead.
- **Can two apartments differ only by a sign or a word?** No. "1", "-1" and "Suite 1" are one apartment, as are "E" and "East", so a building that has both can't register them by those names.
- **What outlasts a deleted account?** Its rows go a moment after the reply, and until then its passes work. A letter to it that comes back later can't be recorded, even as vacant. The server's log keeps the ids of the dwellings that it left or confirmed a housemate at, and of the services that it gave a pass, so the log needs a retention period.
- **Is a pass enough to identify a caller?** A service is told about whoever made the pass, and not their name, so a resident could lend theirs to a friend.

## What must always hold
1. If what I typed could mean several apartments, no letter is sent until I choose one.
2. I get a credential only by entering a code that was mailed to me at that dwelling, and a code works once.
3. Nobody else can end my credential without a chance to reconfirm: a letter is mailed to me, and I have 30 days to answer it.
4. I never have two main homes on the same day.
5. A service learns only whether I live in its district, and only if it's approved and I let it ask.
6. Other residents can't read or change my homes, my letters or my passes.
7. A doubt can't hang or vanish. I have a letter waiting or a deadline, and only my code or a housemate's word settles it.

## Other rules
- A typed address needs its street line, and may add the apartment, the town and the postcode. Case, accents, punctuation and common English abbreviations don't matter. A misspelled or extra word, such as a state, matches nothing. A raised digit or a fraction is a number of its own, so "12²" is read as "12 2", and "12½" as "12 1/2".
- An apartment that wasn't typed has to be chosen, even if it's the building's only one in the register. A house with an annex has to be chosen too.
- No two dwellings have the same address, and none is ever removed. A new size is first used when the next newcomer arrives.
- A line of an address or a name has at most 100 characters, and a typed address 500.
- A resident may ask for ten letters in any 30 days, and have one waiting for each dwelling. Letters that the registry sends by itself don't count toward the ten.
- Printing a letter again spoils its earlier code. Staff can't print their own letters, or discard one to someone who's in doubt there.
- A code ignores case, spaces and hyphens, and works only for the account that it was sent to.
- Entering a code for a dwelling, moving out of it or replacing it as a main home withdraws that person's other letters there. A new doubt withdraws the ones that are already mailed. A withdrawn letter that comes back counts like any other.
- Changing a home between main and second takes a new letter, and doesn't make its holder a newcomer. Second homes count toward a dwelling's size.
- Asking for another letter doesn't extend a deadline. After the deadline, its code starts a new credential, as a newcomer's does.
- Someone in doubt can't confirm a housemate, and a housemate's word doesn't settle a doubt from a returned letter. Trying to confirm a name shows a resident whether that account holds a credential for their own dwelling.
- Someone in doubt is told whether a newcomer or a returned letter caused it, but not who. Services are still told yes about them.
- A resident has one pass for each service. It works until they replace it or take it back, or the service is revoked, which is final.
