.story { display: grid; gap: 0.5rem; margin: 0; padding: 0.85rem 1rem }
ol { display: grid; gap: 0.3rem; margin: 0; padding: 0; list-style: none }
li { display: flex; flex-wrap: wrap; justify-content: space-between; gap: 0 1rem; margin: 0; overflow-wrap: anywhere }
