.new-address ul { margin: 0; font-weight: 600 }
.choice { display: grid; gap: 0.3rem }
