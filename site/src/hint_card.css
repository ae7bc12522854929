.hint { --tone: var(--water); }
.hint.leak { --tone: var(--trouble); }

/* Scrolling to the words also shows Next hint above them, and leaves room below for a notice to
   push them down. */
#hint-words { display: grid; gap: 0.35rem; scroll-margin-block: 20rem 4rem; }

.detail { display: flex; align-items: start; justify-content: space-between; gap: 0.4rem; }

header { gap: 0.6rem; }
small { margin-right: auto; }

/* Only the compact layout shows this. */
.next {
  display: none;
  flex: none;
  padding-inline: 0.6rem;
  border: 0;
  background: var(--night);
  color: var(--cream);
}
