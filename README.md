# Two Annotators, One Transcript
An adjudication queue for slang transcripts, in a full-screen terminal. SPEC.md describes it.
