.offer-form { max-width: 36rem; overflow-wrap: anywhere }
.picker { display: grid; grid-template-columns: minmax(0, 1fr); gap: .375rem }
.choice { display: grid; min-width: 0; white-space: normal; overflow-wrap: anywhere }
.choice small { overflow: hidden; text-overflow: ellipsis; white-space: nowrap }
