# Notes

## Open questions
SPEC.md is a brief, so these are decided for now, and the owner may want them otherwise.

- **Who is a person?** One account is one person. A letter shows that someone gets mail at a dwelling, and not who they are, so a person with two accounts can have two main homes. Closing that gap takes an identity check, which SPEC.md doesn't give.
- **When does a day end?** At midnight UTC. A region far from Greenwich may want its own time zone.
- **How long is a fair chance to reconfirm?** 30 days from the day that the letter is mailed.
- **Does a credential ever run out by itself?** No. Someone who leaves without saying so keeps it until a newcomer or a returned letter puts it in doubt.
- **How far are staff trusted?** They see the codes that they print, so one of them could give a second account any address.

## What must always hold
1. If what I typed could mean several apartments, no letter is sent until I choose one.
2. I get a credential only by entering a code that was mailed to me at that dwelling, and a code works once.
3. Nobody else can end my credential without a chance to reconfirm: a letter is mailed to me, and I have 30 days to answer it.
4. I never have two main homes on the same day.
5. A service learns only whether I live in its district, and only if it's approved and I let it ask.
6. Other residents can't read or change my homes, my letters or my passes.
