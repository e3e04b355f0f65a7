.approvals { display: grid; gap: .6rem; margin: 0; padding: 0; list-style: none }
li { display: flex; align-items: center; gap: .75rem; margin: 0; line-height: 1.3 }
.tick { display: grid; flex: none; place-items: center; width: 2rem; height: 2rem; border: 2px dashed var(--muted-foreground); border-radius: 50% }
.signed .tick { border: 0; background: #17753c; color: white }
