.when { display: grid; grid-template-columns: minmax(0, 6fr) minmax(0, 5fr); gap: .5rem }
