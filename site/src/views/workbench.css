.workbench { display: flex; flex-direction: column; padding-top: 2px }
.tab-panel { display: flex; flex: 1; flex-direction: column; margin: 0; padding: 10px 0 0 }
