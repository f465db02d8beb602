@import "stet/look";

@palette { color: #176b87; gray: warm }

:root { --radius: 0.625rem; --font-heading: "Iowan Old Style", Charter, Georgia, serif }

/* The frame */
.whoami { flex-wrap: nowrap }
.whoami a { display: flex; align-items: center; gap: 0.5rem; min-width: 0; color: inherit; text-decoration: none }
.shell nav .badge.danger { background: var(--destructive-fill); color: var(--destructive-foreground) }
.with-aside { display: grid; grid-template-columns: minmax(0, 1fr); gap: 2.5rem; align-items: start }
@media (min-width: 68rem) { .with-aside { grid-template-columns: minmax(0, 1fr) 19rem } }
.columns { align-items: start }

/* What several screens share */
.form-dialog { width: 34rem }
.form-dialog p { margin-block: 0 }
.sections { --gap: 2rem }
.written { white-space: pre-wrap; overflow-wrap: anywhere }
textarea { width: 100% }
.task-title { color: inherit; font-weight: 500; text-decoration: none; overflow-wrap: anywhere }
.task-title:hover { text-decoration: underline }
.pair { display: grid; grid-template-columns: repeat(auto-fit, minmax(8rem, 1fr)); gap: 1rem }
.person { display: inline-flex; align-items: center; gap: 0.5rem }

/* Signing in */
.lobby { padding-top: 10vh }
.sign-in { width: 100%; max-width: 24rem; margin-inline: auto }
.sign-in hgroup svg { width: 2.5rem; height: 2.5rem; color: var(--primary-text) }
.signed-out { visibility: hidden }
.sign-in-again { width: 26rem; border: 0; background: none; box-shadow: none }
.sign-in-again[open] { display: grid; gap: 1rem }
.sign-in-again > .row { order: -1 }
.sign-in-again::backdrop { background: var(--background) }
