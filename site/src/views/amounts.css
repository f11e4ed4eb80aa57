/* An amount is taken as she presses on something else, so no mark may move a field or a button. */
.amounts { display: grid; gap: 0.3rem; margin: 0; padding: 0; list-style: none }
.amounts li { display: grid; grid-template-columns: minmax(0, 1fr) 4.75rem 5.25rem; align-items: center; gap: 0.35rem; margin: 0 }
.name { overflow: hidden; text-overflow: ellipsis; white-space: nowrap }
li small { text-align: end; white-space: nowrap }
.danger { font-weight: 600 }
