.alert { display: flex; align-items: center; justify-content: space-between; gap: 0.5rem }
p { margin: 0 }
