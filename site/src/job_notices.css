.widening { display: grid; gap: .2rem }
