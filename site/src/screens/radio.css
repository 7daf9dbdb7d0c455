.radio { display: grid; gap: 0.75rem; width: min(50rem, 100%); margin-inline: auto; outline: none }
header { display: flex; flex-wrap: wrap-reverse; gap: 0.5rem 1rem; align-items: center; justify-content: space-between; margin: 0 }
p { max-width: none; margin: 0 }
button { min-height: 3rem; padding-inline: 1.1rem }
.start { display: flex; align-items: center; min-height: 3rem }

.script {
  display: grid;
  gap: 0.8em;
  padding: 1.1em 1.3em;
  border: 1px solid var(--border);
  border-radius: 16px;
  background: var(--card);
  font-family: "Iowan Old Style", Charter, Georgia, serif;
  font-size: clamp(1.15rem, 3vw, 1.45rem);
  font-variant-numeric: lining-nums;
  line-height: 1.4;
  overflow-wrap: anywhere;
}
.script p:is(:first-child, :last-child) { color: var(--lantern) }
