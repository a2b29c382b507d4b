.guarded { display: contents }
.shut { pointer-events: none }
